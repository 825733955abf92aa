// The three ways to say who owns a point, and all the conversions between them. Callers know a
// polygon by its position in their list. Building and lookups use two compact forms:
//
//                               Owner    Link
//   nobody                      0        -1
//   the polygon at position p   p + 1    -2 - p
//   the search's test number t           t

// It's 0 for nobody, so that it can index a list, and so that `^` can swap one owner for another.
pub type Owner = u32

// Where a lookup goes next: to another test, or to its answer. It's one number, and not a variant,
// so that a test takes 16 bytes.
pub type Link = i32

pub const nobody: Owner = 0
pub const outside: Link = -1

pub inline fn owner_at(position: Size) -> Owner {
  require position < u32.max_value()
  claim result != nobody

  u32(position + 1)
}

pub inline fn owned_by(owner: Owner) -> Link {
  require owner < 1 << 31
  claim is_answer(result) and owner_in(result) == owner

  -1 - i32(owner)
}

pub inline fn is_test(link: Link) -> Bool { link >= 0 }
pub inline fn is_answer(link: Link) -> Bool { link < 0 }

// Says whether a link leads outside, to a polygon that exists, or to a test before `end`.
pub inline fn is_link(link: Link, polygon_count: Size, end: Size) -> Bool {
  -2 - polygon_count < link < end
}

pub inline fn owner_in(answer: Link) -> Owner {
  proved require is_answer(answer)

  u32(-1 - answer)
}

pub inline fn position_in(answer: Link) -> Size? {
  proved require is_answer(answer)

  if answer == outside { none } else { -2 - Int(answer) }
}

// The link to a polygon, or outside for none, as the table above gives it.
pub spec fn answer_for(position: Size?) -> Int { -2 - (position else -1) }
