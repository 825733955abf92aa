import random

test "each asker is given just members, and has been given them all" (seed: u64) {
  var rng = random.new(seed), recall = Recall<Int>.new(), serials = 0
  var covers: List<Cover> = [:bare], given = List.filled(3, Set<Size>())
  (spread, room) = (each(1, 1 << 24), each(20, 1_000_000))
  for _ in 0..200 {
    covers.push(
      covers[covers.size - 1 - rng.below(min(covers.size, 3))].across(
        rng.below(12) * spread,
        edit serials,
      )
    )
    (asker, cover) = (rng.below(3), covers[rng.below(covers.size)])
    recall.keep_within(room)
    (news, members) = (recall.news(asker, cover), cover.polygons())
    expect news.all(polygon => members.has(polygon))

    given[asker].extend(news)
    expect members.all(polygon => given[asker].has(polygon))
  }
}

test "a set that's made afresh with one more member costs little" {
  var recall = Recall<Int>.new(), serials = 0
  for size in 1_000..1_003 {
    var cover = Cover.bare
    for polygon in 0..size { cover = cover.across(polygon, edit serials) }
    news = recall.news(0, cover)
    expect news.has(size - 1) and if size == 1_000 { news.size == size } else { news.size <= 3 }
  }
}
