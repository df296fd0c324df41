#!/bin/bash
# Follows README.md in a new project. Its first program has to print what it shows, its test has to
# pass, and its later examples have to compile with the imports that they name.

set -euo pipefail

source test/user_project.sh
enter_new_project playout

example "fn main(" >src/main.stet
stet run >"$projects/printed"
diff <(example "live report: rolled back") "$projects/printed"

example 'test "' >src/main.tests
stet test

readme_program >src/main.stet
stet check
