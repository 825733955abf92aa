// Items grouped by a small whole number, in linear time.

pub type Buckets<T: Plain> { pub readonly items: List<T>, ends: List<Int> }

pub fn Buckets.new() -> Buckets<T> { Buckets { items: [], ends: [] } }

// Replaces the items with those of `parts`. Each key has to be less than `count`.
pub inline fn Buckets.fill(edit self, parts: [[T]], count: Size, key_of: fn(T) -> Int) {
  claim terminates

  @ends.clear()
  @ends.grow_to(count + 2, 0)
  @items.clear()
  @items.reserve_exact(parts.sum(part => part.size))
  for part in parts {
    @items.extend(part)
    for item in part { @ends[key_of(item) + 2] += 1 }
  }

  // Each bucket's end begins at its start, and moves along as the bucket fills.
  for key in 1..count { @ends[key + 1] += @ends[key] }
  for part in parts {
    for item in part {
      edit end = @ends[key_of(item) + 1]
      @items[end] = item
      end += 1
    }
  }
}

pub inline fn Buckets.at(self, key: Int) -> [T] { @items[@ends[key]..@ends[key + 1]] }
