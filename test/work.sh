#!/bin/sh
# Counts the work and the memory of each job, and checks how they grow. The jobs and their limits
# are in tests/costs.
set -eu

stet eval tests/costs/limits.stet --cost --json --for 10m 'all_jobs[each(0..all_jobs.size)].run()' |
  stet run tests/costs/limits.stet
