fn outcome(input: Input, last_step: Step) -> Int { Job { input, size: 1_200, last_step }.run() }

test "each job on polygons that fit does its work" {
  input = each(Input.layout(:fan), Input.zones)
  expect outcome(input, :look_up) > 0 and outcome(input, :refuse) == 1
}

test "so does each job on a mess" {
  var rng = random.new(1)
  input = Input.mess(:fan)
  expect forgiving_map_of(input.polygons(1_200, edit rng)).1.size == 1
  expect outcome(input, :look_up) > 0
  expect outcome(input, :look_up_closed) == 0 and outcome(input, :toggle) == calls
}
