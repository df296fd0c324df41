# salvo
A Stet package that fires salvos of broadcast takes on exact timecodes. SPEC.md describes it.
