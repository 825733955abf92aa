// Shares polygons out among layers, so that no two in a layer clash.

// Returns each polygon's layer, given the earlier polygons that it clashes with. Each takes the
// lowest that it can, so no layer is skipped.
pub fn layers_for(rivals: [List<Size>]) -> List<Size> {
  var layers = List<Size>()
  for earlier in rivals {
    layers.push(least_missing(earlier.map(rival => layers[rival])))
  }

  layers
}

fn least_missing(numbers: [Size]) -> Size {
  var is_taken = List.filled(numbers.size, false)
  for number in numbers {
    if number < numbers.size { is_taken[number] = true }
  }

  is_taken.find(false) else numbers.size
}
