// Items grouped by a small whole number, in linear time.

pub type Buckets<T: Plain> { items: List<T>, ends: List<Int> }

// Each key has to be less than `count`.
pub inline fn Buckets.of(parts: [[T]], count: Size, key_of: fn(T) -> Int) -> Buckets<T> {
  var ends = List.filled(count + 1, 0), items = List<T>()
  items.reserve_exact(parts.sum(part => part.size))
  for part in parts {
    items.extend(part)
    for item in part { ends[key_of(item) + 1] += 1 }
  }

  // Each bucket's end begins at its start, and moves along as the bucket fills.
  for key in 0..count { ends[key + 1] += ends[key] }
  for part in parts {
    for item in part {
      edit end = ends[key_of(item)]
      items[end] = item
      end += 1
    }
  }

  Buckets { items, ends }
}

pub inline fn Buckets.at(self, key: Int) -> [T] {
  @items[(if key == 0 { 0 } else { @ends[key - 1] })..@ends[key]]
}
