test "each polygon takes the lowest layer that none of its rivals has" {
  expect layers_for([]) == []
  expect layers_for([[], [0], [0, 1], [1], [0, 2], [], [2, 1, 0]]) == [0, 1, 2, 0, 1, 0, 3]
}

test "one polygon that clashes with many takes just one more layer, wherever it comes" {
  expect layers_for([[], [0], [0], [0]]) == [0, 1, 1, 1]
  expect layers_for([[], [], [], [0, 1, 2]]) == [0, 0, 0, 1]
}
