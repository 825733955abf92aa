// A list of numbers that's searched and edited at a cursor, in expected logarithmic time.
//
// Its items have no keys. They're only in order along a sweep line, and are found by asking which
// side of each a point is on. A short list has one level, and is then a plain linked list.

part proofs/skip_list

import random

// Stands before the first item and after the last.
pub const end: u32 = 0

const max_levels = 16

// Up to this many items, walking past them one by one is quicker than keeping more levels.
const short_list = 32

// An item has one link on each of its levels, from `first_link` on.
data Tower { first_link: u32, height: u32 }

inline fn Tower.link(self, level: Size) -> Int { Int(@first_link) + level }

// The list that the links stand for, with `end` first. `places` has each item's place in that,
// or -1 once it has been removed.
spec data PlainList { order: List<u32>, places: List<Int> }

pub type SkipList {
  levels: Int = 1,
  towers: List<Tower> = [Tower { first_link: 0, height: 1 }],  // By item.
  links: List<u32> = [end],
  cursor: [u32; max_levels] = [end; max_levels],  // By level, the last item that's not past it.
  plain: ProofOnly<PlainList> = proof_only(PlainList { order: [end], places: [0] }),
}
  claim 1 <= @levels <= max_levels and are_stacked(@towers, @links.size, @levels)
  claim @plain.places.size == @towers.size and are_inverse(@plain.order, @plain.places)
  // Each link leads to the next item on its level.
  claim every item, tower in @towers {
    every level in 0..tower.height {
      if @plain.places[item] >= 0 {
        is_next(@towers, @plain.places, item, level, @links[tower.link(level)])
      }
    }
  }
  // The cursor is in the same place on every level.
  claim every level in 0..@levels {
    item = @cursor[level]
    item < @towers.size and level < @towers[item].height
  }
  claim every level in 0..@levels {
    item = @cursor[level]
    is_between(@plain.places, item, @cursor[0], @links[@towers[item].link(level)])
  }

pub spec fn SkipList.items(self) -> [u32] { @plain.order[1..] }

// Returns how many items are before the cursor.
pub spec fn SkipList.passed(self) -> Int { @plain.places[@cursor[0]] }

// Returns how many items have been added since the list was reset.
pub spec fn SkipList.added(self) -> Int { @towers.size - 1 }

pub fn SkipList.new() -> SkipList { SkipList {} }

// Empties the list, to be used for about this many items.
pub fn SkipList.reset(edit self, expected: Size) {
  claim @items().is_empty() and @added() == 0

  @levels = min(1 + (u64(expected / short_list).bit_width() + 1) / 2, max_levels)
  @towers.clear()
  @towers.push(Tower { first_link: 0, height: u32(@levels) })
  @links.clear()
  for _ in 0..@levels { @links.push(end) }
  @cursor = [end; max_levels]
  @plain = proof_only(PlainList { order: [end], places: [0] })
}

// Puts the cursor after an item that passes the test and before one that doesn't, where those
// exist. If those that pass come first, there's only one such place.
pub inline fn SkipList.seek(edit self, comes_before: fn(u32) -> Bool) {
  claim terminates
  claim @items() == (old self).items() and @added() == (old self).added()
  claim @before_cursor() == end or comes_before(@before_cursor())
  claim @after_cursor() == end or not comes_before(@after_cursor())

  var item = end
  for level in reverse 0..@levels {
    invariant item < @towers.size and @plain.places[item] >= 0 and level <= @towers[item].height
    invariant item == end or comes_before(item)
    invariant level == @levels or @cursor[level] == item
    invariant every higher in level..@levels {
      from = @cursor[higher]
      from < @towers.size and higher < @towers[from].height and {
        to = @links[@towers[from].link(higher)]
        is_between(@plain.places, from, item, to) and (to == end or not comes_before(to))
      }
    }

    loop {
      invariant item < @towers.size and @plain.places[item] >= 0 and level < @towers[item].height
      invariant item == end or comes_before(item)
      invariant every higher in level + 1..@levels {
        is_between(
          @plain.places,
          @cursor[higher],
          item,
          @links[@towers[@cursor[higher]].link(higher)],
        )
      }

      spec ahead = @plain.order.size - @plain.places[item]

      decreases ahead

      next = @links[@towers[item].link(level)]
      if next == end or not comes_before(next) { break }
      item = next
    }

    @cursor[level] = item
  }
}

pub inline fn SkipList.before_cursor(self) -> u32 {
  claim result == (@items().get(@passed() - 1) else end)

  @cursor[0]
}

pub inline fn SkipList.after_cursor(self) -> u32 {
  claim result == (@items().get(@passed()) else end)

  @after(@cursor[0])
}

pub inline fn SkipList.after(self, item: u32) -> u32 {
  claim if item == end { result == (@items().first() else end) }
  claim every at, other in @items() {
    if other == item { result == (@items().get(at + 1) else end) }
  }

  @links[@towers[item].link(0)]
}

// Adds an item before the cursor, and returns it. Items are numbered from 1, as they're added.
pub fn SkipList.insert(edit self, edit rng: random.Rng) -> u32 {
  spec items = (old self).items()
  spec passed = (old self).passed()
  claim @items() == items[..passed] + [result] + items[passed..] and @passed() == passed + 1
  claim result == @added() and @added() == (old self).added() + 1

  spec was = self
  item = u32(@towers.size)
  height = if @levels == 1 { 1 } else { min(1 + rng.next().trailing_zeros() / 2, @levels) }
  @towers.push(Tower { first_link: u32(@links.size), height: u32(height) })
  for level in 0..height {
    invariant @links.size == was.links.size + level

    invariant every done in 0..level {
      @links[was.links.size + done] == was.link_from(was.cursor[done], done)
    }

    invariant every other, tower in was.towers {
      every at in 0..tower.height {
        @links[tower.link(at)]
          == if at < level and other == was.cursor[at] { item } else { was.links[tower.link(at)] }
      }
    }

    link = @towers[@cursor[level]].link(level)
    @links.push(@links[link])
    (@links[link], @cursor[level]) = (item, item)
  }

  @plain = proof_only(@plain.with_item(passed + 1, item))
  item
}

// Removes the item after the cursor.
pub fn SkipList.remove(edit self) {
  require @after_cursor() != end
  claim never panics
  spec passed = (old self).passed()
  claim passed < (old self).items().size and @items() == (old self).items().without(passed)
  claim @passed() == passed and @added() == (old self).added()

  spec was = self
  item = @after_cursor()
  tower = @towers[item]
  for level in 0..Int(tower.height) {
    invariant @links.size == was.links.size
    invariant every other, its in @towers {
      every at in 0..its.height {
        @links[its.link(at)]
          == was.links[
            if at < level and other == @cursor[at] { tower.link(at) } else { its.link(at) }
          ]
      }
    }

    @links[@towers[@cursor[level]].link(level)] = @links[tower.link(level)]
  }

  @plain = proof_only(@plain.without(passed + 1))
}
