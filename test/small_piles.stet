// Builds a great many tiny piles of polygons, to reach the rare ways in which several borders can
// meet at one point. Each report has to name just what's refused, alone or in pairs.

import parallel
import pointmap { Polygon, Refusal }
import random
import /tests/maps { forgiving_map_of, names_in, refusals_alone_and_in_pairs }
import /tests/model { spacing }
import /tests/mosaic { random_mosaic }
import /tests/near
import /tests/shapes { at, numbered, renumbered }

const piles = 50_000

// One pile in this many also has two mosaics, whose holes cut pieces off their polygons.
const piles_per_mosaic = 20

fn draw(seed: Int) -> List<Polygon<Int>> {
  var rng = random.new(seed)
  span = rng.between(2, 6)
  var pile = numbered(
    List.filled_by(
      rng.between(2, 8),
      _ => List.filled_by(
        rng.between(3, 5),
        _ => at(spacing * rng.between(0, span), spacing * rng.between(0, span)),
      ),
    )
  )

  if seed % piles_per_mosaic == 0 {
    pile.append(random_mosaic(edit rng) + random_mosaic(edit rng))
  }

  rng.shuffle(edit pile)
  renumbered(pile)
}

fn is_reported_right(pile: [Polygon<Int>], edit rng: random.Rng) -> Bool {
  refusals = refusals_alone_and_in_pairs(pile, rng.next(), (_, _) => true)
  (_, report) = forgiving_map_of(pile, rng.next())
  if names_in(report) != names_in(refusals) { return false }

  for number, entry in report {
    is_right = match entry.polygons {
      [a, b] if model.edges_cross(pile[a], pile[b]) =>
        entry.fault == :edges_cross and near.is_a_crossing(entry, pile)
      [_, _] => entry.fault == :interiors_overlap
        and near.is_a_faulty_corner(entry, just_named(entry, pile))
      else => entry == refusals[number]
    }

    if not is_right { return false }
  }

  true
}

// Empties the polygons that an entry doesn't name, so that their corners don't count as its place.
fn just_named(entry: Refusal, pile: [Polygon<Int>]) -> List<Polygon<Int>> {
  pile.map(polygon => if entry.polygons.has(Size(polygon.label)) {
    polygon
  } else {
    Polygon { label: polygon.label, outline: [] }
  })
}

fn main() -> u8 {
  wrong = parallel.filled_by(piles, seed => {
    var rng = random.stream(seed, 1)
    not is_reported_right(draw(seed), edit rng)
  })

  seed = wrong.find(true) else return 0
  Log.line("{wrong.count(is_wrong => is_wrong)} piles are wrong. The first has the seed {seed}:")
  Log.line("{draw(seed)}")
  1
}
