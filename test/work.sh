#!/bin/sh
# Counts the work and the memory that the package's own code takes, from its public calls down, and
# checks how they grow. `stet eval --cost` gives the same counts on any machine.
#
# With 16 times the corners, n log n is 21 times as much, and log n is a third more.
set -eu

small=4000
large=64000

# Reads calls, and prints the work and then the peak memory of each in turn.
costs() {
  stet eval tests/work.tests --cost --for 5m |
    awk '/ => [0-9]+$/ { ended = 1 } $1 == "cost:" && ended { printf "%s %s ", $2, $7; ended = 0 }'
}

strict() {
  for job in make build look_up refuse; do echo "Job.$job.run($1, $2)"; done | costs
}

forgiving() {
  for job in make build look_up; do echo "ForgivingJob.$job.run($1, $2)"; done | costs
}

closing() {
  for job in close_all look_up toggle; do echo "ClosingJob.$job.run($1, $2)"; done | costs
}

open_lookups() {
  for job in build look_up; do echo "ForgivingJob.$job.run($1, $2)"; done | costs
}

limit='
  function limit(what, before, after, most) {
    printf "%s: %s grew %.2f times, and may grow %s times\n", $1, what, after / before, most
    if (before <= 0 || after <= 0 || after > most * before) is_wrong = 1
  }
'

for layout in :patchwork :bricks :stripes :fan :comb none; do
  echo "$layout $(strict $layout $small) $(strict $layout $large)"
done | awk "$limit"'
  NF != 17 { print $1 ": a job did not finish"; is_wrong = 1; next }

  {
    limit("the work of building", $4 - $2, $12 - $10, 22)
    limit("the work of a lookup", $6 - $4, $14 - $12, 1.6)
    limit("the work of a refusal", $8 - $2, $16 - $10, 22)
    limit("the memory for building", $5, $13, 20)
  }

  END { exit is_wrong || NR != 6 }
'

for mess in :slips :simplified :fan :blanket :skewers :stack :contours :drawing; do
  echo "$mess $(forgiving $mess $small) $(forgiving $mess $large)"
done | awk "$limit"'
  NF != 13 { print $1 ": a forgiving job did not finish"; is_wrong = 1; next }

  {
    # In these three, some polygons come to clash with 4 times as many.
    rivals = ($1 == ":stack" || $1 == ":contours" || $1 == ":drawing") ? 4 : 1
    limit("the work of a forgiving build", $4 - $2, $10 - $8, 22)
    limit("the work of a lookup in it", $6 - $4, $12 - $10, 1.6 * rivals)
    limit("the memory for it", $5, $11, 20)
  }

  END { exit is_wrong || NR != 8 }
'

# A blanket has one huge polygon and many small ones, and a stack has many layers.
for mess in :blanket :stack; do
  echo "$mess $(closing $mess $small) $(closing $mess $large) $(open_lookups $mess $large)"
done | awk "$limit"'
  NF != 17 { print $1 ": a closing job did not finish"; is_wrong = 1; next }

  {
    limit("the work of closing, reopening and asking", $6 - $2, $12 - $8, 1)
    limit("with all closed, the work of a lookup", $16 - $14, $10 - $8, 1.05)
  }

  END { exit is_wrong || NR != 2 }
'
