// Shares polygons out among layers, so that no two in a layer clash.

// Returns each polygon's layer, given the earlier polygons that it clashes with. Each takes the
// lowest that it can, so no layer is skipped.
pub fn layers_for(rivals: [List<Size>]) -> List<Size> {
  claim terminates
  claim result.size == rivals.size
  claim every polygon, earlier in rivals {
    every rival in earlier { rival < polygon and result[rival] != result[polygon] }
  }

  // A lookup reads every layer, so there mustn't be more of them than the clashes call for.
  claim every polygon, earlier in rivals { result[polygon] <= earlier.size }

  var layers = List<Size>()
  for earlier in rivals {
    layers.push(least_missing(earlier.map(rival => layers[rival])))
  }

  layers
}

fn least_missing(numbers: [Size]) -> Size {
  claim result <= numbers.size and not numbers.has(result)

  var is_taken = List.filled(numbers.size, false)
  for at, number in numbers {
    invariant every other in 0..numbers.size { is_taken[other] == numbers[..at].has(other) }

    if number < numbers.size { is_taken[number] = true }
  }

  if is_taken.find(false) is some(free) { return free }

  // Those below its size fill the list, and leave no room for that one.
  proof has_no_room(numbers)
  numbers.size
}

proof fn has_no_room(numbers: [Size]) {
  require every number in 0..numbers.size { numbers.has(number) }
  claim not numbers.has(numbers.size)

  if numbers.has(numbers.size) {
    pigeonhole(
      range_list(0, numbers.size + 1),
      number => number,
      numbers.map(number => Int(number)),
    )
  }
}
