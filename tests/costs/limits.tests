test "a step's work leaves out that of the steps before it, and its memory doesn't" {
  build = Job { input: :zones, size: small, last_step: :build }
  counted = Map.of_pairs([
    (Job { ..build, last_step: :make }, Count { work: 30, peak_bytes: 5 }),
    (build, Count { work: 100, peak_bytes: 9 }),
  ])

  expect Cost.work(build).amount(counted) == 70 and Cost.memory(build).amount(counted) == 9
}

test "a limit allows growth up to its figure, but not a cost that wasn't measured" {
  limit = work_growth(:zones, :build, n_log_n)
  expect limit.allows(10, 220) and not limit.allows(10, 221)
  expect not limit.allows(0, 0) and not limit.allows(10, 0)
}
