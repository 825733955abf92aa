fn SkipList.walked(self) -> List<u32> {
  var items = List<u32>(), item = @after(end)
  while item != end {
    items.push(item)
    item = @after(item)
  }

  items
}

test "edits at the cursor match those of a plain list" (expected: u16, seed: u64) {
  var rng = random.new(seed), list = SkipList {}, model = List<u32>()
  list.reset(expected)
  for _ in 0..100 {
    at = rng.between(0, model.size)
    list.seek(item => model[..at].has(item))
    expect list.before_cursor() == (model.get(at - 1) else end)
    expect list.after_cursor() == (model.get(at) else end)

    for _ in 0..min(rng.below(3), model.size - at) {
      list.remove()
      model.remove(at)
    }

    for added in 0..rng.below(4) { model.insert(at + added, list.insert(edit rng)) }
    expect list.walked() == model
  }
}

test "a search in a long list asks about few of its items" {
  size = 1 << 14
  var rng = random.new(1), list = SkipList {}, questions = 0
  list.reset(size)
  for _ in 0..size { _ = list.insert(edit rng) }
  for wanted in 1..=size {
    list.seek(item => {
      questions += 1
      item < wanted
    })

    expect list.after_cursor() == wanted
  }

  expect questions <= 3 * 14 * size
}

test "the random numbers decide which items are skipped" {
  [one, other] = [1, 2].map(seed => {
    var rng = random.new(seed), list = SkipList {}
    list.reset(100)
    for _ in 0..100 { _ = list.insert(edit rng) }
    list.towers
  }) else panic("there are two")

  expect one != other
}
