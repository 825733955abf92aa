#!/bin/sh
# Runs each large example, which checks its own answers, and then checks how much work it took.
set -eu

stet eval tests/costs/large_cases.stet --cost --json --for 2m 'each(LargeCase.all).run()' |
  stet run tests/costs/large_cases.stet
