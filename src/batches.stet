// Divides a list into batches, for threads to share.

// More than this would only add to the cost of joining their results.
const max_batches = 32

// Returns where each batch starts, and then where the last one ends. They weigh about the same, and
// each but the last weighs at least `least`, so that small jobs stay on one thread.
pub fn bounds<T: Any>(items: [T], least: Int, weight_of: fn(T) -> Int) -> List<Int> {
  claim terminates

  share = max(least, items.sum(item => weight_of(item)).ceil_div(max_batches))
  var starts: List<Int> = [0], weight = 0
  for at, item in items {
    if weight >= share {
      starts.push(at)
      weight = 0
    }

    weight += weight_of(item)
  }

  starts.push(items.size)
  starts
}
