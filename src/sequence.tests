fn counting(low: Int, high: Int, edit rng: random.Rng) -> Sequence<Int> {
  var numbers = Sequence<Int>.new()
  for n in low..high { numbers.push(n, edit rng) }
  numbers
}

fn expect_counts(numbers: Sequence<Int>, low: Int, high: Int) {
  var items = List<Int>()
  numbers.each(n => items.push(n))
  expect items == List.filled_by(high - low, i => low + i)
  expect numbers.first() == items.first() and numbers.last() == items.last()
}

fn height(numbers: Sequence<Int>) -> Int {
  node = numbers.root else return 0
  1 + max(height(node.before), height(node.after))
}

test "cutting and joining keep the items in order" (size: u8, cuts: List<u8>, seed: u64) {
  var rng = random.new(seed)
  var numbers = counting(0, size, edit rng)
  for cut in cuts {
    rest = numbers.split_off(n => n < cut)
    expect_counts(numbers, 0, min(cut, size))
    expect_counts(rest, min(cut, size), size)
    numbers.append(rest)
    expect_counts(numbers, 0, size)
  }
}

test "the tree stays shallow as it's cut and joined" {
  var rng = random.new(1)
  var numbers = counting(0, 1 << 14, edit rng)
  for cut in 0..1 << 14 {
    rest = numbers.split_off(n => n < cut)
    numbers.append(rest)
  }

  expect height(numbers) <= 3 * 14
}
