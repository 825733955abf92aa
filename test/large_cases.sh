#!/bin/sh
# Runs the examples in tests/large_cases.tests, and checks that none takes more than about two
# seconds' work. `stet eval --cost` gives the same counts on any machine.
set -eu

stet eval tests/large_cases.tests --cost --for 2m <<'CALLS' |
fan_that_faces_west()
darts_that_share_two_corners(false)
darts_that_share_two_corners(true)
saw_under_a_pile()
chequerboard_under_a_pile()
CALLS
  awk '
    { print }
    / => ok$/ { passed += 1 }
    $1 == "cost:" && $2 <= 4e9 { quick += 1 }
    END { exit passed != 5 || quick != 5 }
  '
