test "a batch ends once it's heavy enough" {
  expect bounds([3, 3, 9, 1, 1], 5, n => n) == [0, 2, 3, 5]
  expect bounds(List<Int>(), 5, n => n) == [0, 0]
}

test "a heavy list has a limited number of batches" {
  expect bounds(List.filled(6400, 1), 5, n => n).size == max_batches + 1
}
