#!/bin/sh
# Counts the work and the memory that the package's own code takes, from its public calls down, and
# checks how they grow. `stet eval --cost` gives the same counts on any machine.
#
# With 16 times the corners, n log n is 21 times as much, and log n is a third more.
set -eu

small=4000
large=64000

# Prints the work and then the peak memory, for each job in turn.
costs() {
  for job in make build look_up refuse; do echo "Job.$job.run($1, $2)"; done |
    stet eval tests/work.tests --cost --for 5m |
    awk '/ => [0-9]+$/ { ended = 1 } $1 == "cost:" && ended { printf "%s %s ", $2, $7; ended = 0 }'
}

for layout in :patchwork :bricks :stripes :fan :comb none; do
  echo "$layout $(costs $layout $small) $(costs $layout $large)"
done | awk '
  function limit(what, before, after, most) {
    printf "%s: %s grew %.2f times, and may grow %s times\n", $1, what, after / before, most
    if (before <= 0 || after <= 0 || after > most * before) is_wrong = 1
  }

  NF != 17 { print $1 ": a job did not finish"; is_wrong = 1; next }

  {
    limit("the work of building", $4 - $2, $12 - $10, 22)
    limit("the work of a lookup", $6 - $4, $14 - $12, 1.6)
    limit("the work of a refusal", $8 - $2, $16 - $10, 22)
    limit("the memory for building", $5, $13, 20)
  }

  END { exit is_wrong || NR != 6 }
'
