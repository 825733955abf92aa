// The set of polygons that cover a piece of ground. The sets on the two sides of an edge differ by
// one polygon, and share the rest of their memory, so a deep pile of polygons costs little.

// A fork has its even members in one half and its odd ones in the other, each divided by two. It
// has at least two members, so listing a set never wades through what's been removed from it.
pub type Cover = bare | only(Size) | fork(Frozen<Halves>)

// `serial` tells a fork from the others, so that what's been worked out about it can be kept.
pub data Halves { even: Cover, odd: Cover, serial: Int = 0 }

pub spec fn Cover.has(self, polygon: Size) -> Bool {
  match self {
    :bare => false
    :only(member) => member == polygon
    :fork(halves) if polygon % 2 == 0 => halves.even.has(polygon / 2)
    :fork(halves) => halves.odd.has(polygon / 2)
  }
}

// Returns the cover on the other side of one of a polygon's edges. `serials` counts the forks
// that have been made.
pub fn Cover.across(self, polygon: Size, edit serials: Int) -> Cover {
  claim every other: Size { result.has(other) == (@has(other) != (other == polygon)) }

  var halves = match self {
    :bare => return :only(polygon)
    :only(other) if other == polygon => return :bare
    :only(other) if other % 2 == 0 => Halves { even: :only(other / 2), odd: :bare }
    :only(other) => Halves { even: :bare, odd: :only(other / 2) }
    :fork(both) => copy both.value
  }

  edit half = if polygon % 2 == 0 { halves.even } else { halves.odd }

  // allow(may-not-terminate): each level takes one bit off a position.
  half = half.across(polygon / 2, edit serials)
  serials += 1
  halves.serial = serials
  match halves {
    Halves { even: :only(last), odd: :bare, .. } => :only(2 * last)
    Halves { even: :bare, odd: :only(last), .. } => :only(2 * last + 1)
    else => :fork(Frozen.of(halves))
  }
}

pub fn Cover.polygons(self) -> List<Size> {
  claim every polygon: Size { result.has(polygon) == @has(polygon) }

  match self {
    :bare => []
    :only(polygon) => [polygon]
    :fork(halves) => {
      var even = halves.even.polygons(), odd = halves.odd.polygons()
      for edit polygon in even { polygon = 2 * polygon }
      for edit polygon in odd { polygon = 2 * polygon + 1 }
      even + odd
    }
  }
}
