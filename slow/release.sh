#!/bin/bash
# Releases the programs that test/release.sh leaves out, which together take about a minute. Run it
# from the package's folder.

exec test/release.sh readme_examples one_move
