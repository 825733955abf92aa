// A list of numbers that's searched and edited at a cursor, in expected logarithmic time.
//
// Its items have no keys. They're only in order along a sweep line, and are found by asking which
// side of each a point is on. A short list has one level, and is then a plain linked list.

import random

// Stands before the first item and after the last.
pub const end: u32 = 0

const max_levels = 16

// Up to this many items, walking past them one by one is quicker than keeping more levels.
const short_list = 32

// An item has one link on each of its levels, from `first_link` on.
data Tower { first_link: u32, height: u32 }

pub type SkipList {
  levels: Int = 1,
  towers: List<Tower> = [],  // By item.
  links: List<u32> = [],
  cursor: [u32; max_levels] = [end; max_levels],  // By level, the last item that's not past it.
}

// Reset it before it's used.
pub fn SkipList.new() -> SkipList { SkipList {} }

// Empties the list, to be used for about this many items.
pub fn SkipList.reset(edit self, expected: Size) {
  @levels = min(1 + (u64(expected / short_list).bit_width() + 1) / 2, max_levels)
  @towers.clear()
  @towers.push(Tower { first_link: 0, height: u32(@levels) })
  @links.clear()
  for _ in 0..@levels { @links.push(end) }
  @cursor = [end; max_levels]
}

// Puts the cursor after the items that pass the test, which have to come first.
pub inline fn SkipList.seek(edit self, comes_before: fn(u32) -> Bool) {
  var item = end
  for level in reverse 0..@levels {
    loop {
      next = @links[@link_of(item, level)]
      if next == end or not comes_before(next) { break }
      item = next
    }

    @cursor[level] = item
  }
}

pub inline fn SkipList.before_cursor(self) -> u32 { @cursor[0] }

pub inline fn SkipList.after_cursor(self) -> u32 { @after(@cursor[0]) }

pub inline fn SkipList.after(self, item: u32) -> u32 { @links[@link_of(item, 0)] }

// Adds an item before the cursor, and returns it. Items are numbered from 1, as they're added.
pub fn SkipList.insert(edit self, edit rng: random.Rng) -> u32 {
  item = u32(@towers.size)
  height = if @levels == 1 { 1 } else { min(1 + rng.next().trailing_zeros() / 2, @levels) }
  @towers.push(Tower { first_link: u32(@links.size), height: u32(height) })
  for level in 0..height {
    link = @link_of(@cursor[level], level)
    @links.push(@links[link])
    (@links[link], @cursor[level]) = (item, item)
  }

  item
}

// Removes the item after the cursor.
pub fn SkipList.remove(edit self) {
  item = @after_cursor()
  for level in 0..Int(@towers[item].height) {
    @links[@link_of(@cursor[level], level)] = @links[@link_of(item, level)]
  }
}

inline fn SkipList.link_of(self, item: u32, level: Int) -> Int {
  Int(@towers[item].first_link) + level
}
