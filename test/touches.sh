#!/bin/sh
# Checks that the work and the memory of a forgiving build grow as they should on each layout of
# bench/touches.stet, as test/work.sh does on others. The sweeps go one way, so each faces all eight.
set -eu

layouts='fan spindle wheel shingles on_edge on_pile petals
  saw battlements staggered chequered two_piles boards'

for layout in $layouts; do
  for facing in 0 1 2 3 4 5 6 7; do
    for size in 4000 64000; do echo "build_touches(:$layout, $size, $facing)"; done
  done
done | stet eval tests/work.tests --cost --for 10m | awk '
  / => [0-9]+$/ { name = $1 " " $3; is_large = $2 + 0 > 4000 }

  $1 == "cost:" && name != "" {
    if (is_large) {
      printf "%s: the work grew %.2f times, and the memory %.2f\n", name, $2 / work, $7 / memory
      if ($2 <= 22 * work && $7 <= 20 * memory) passed += 1
    }

    work = $2; memory = $7; name = ""
  }

  END { exit passed != 8 * 13 }
'
