// Builds a great many tiny piles of polygons, to reach the rare ways in which several borders can
// meet at one point. Each report has to name just what's refused, alone or in pairs.

import parallel
import pointmap { Fault, PointMap, Polygon, Refusal }
import random
import /tests/maps { refusal_of }
import /tests/model { spacing }
import /tests/mosaic { random_mosaic }
import /tests/near
import /tests/shapes { at, numbered, renumbered }

const piles = 50_000

// One pile in this many also has two mosaics, whose holes cut pieces off their polygons.
const piles_per_mosaic = 20

fn draw(seed: Int) -> List<Polygon<Int>> {
  var rng = random.new(seed)
  span = rng.between(2, 6)
  var pile = numbered(
    List.filled_by(
      rng.between(2, 8),
      _ => List.filled_by(
        rng.between(3, 5),
        _ => at(spacing * rng.between(0, span), spacing * rng.between(0, span)),
      ),
    )
  )

  if seed % piles_per_mosaic == 0 {
    pile.append(random_mosaic(edit rng) + random_mosaic(edit rng))
  }

  rng.shuffle(edit pile)
  renumbered(pile)
}

fn is_reported_right(pile: [Polygon<Int>], edit rng: random.Rng) -> Bool {
  alone = pile.map(polygon => refusal_of([polygon], rng.next()))
  var expected = List<(List<Size>, Fault)>()
  for a in 0..pile.size {
    if alone[a] is some(refusal) {
      expected.push(([a], refusal.fault))
      continue
    }

    for b in a + 1..pile.size {
      if alone[b] is none and refusal_of([pile[a], pile[b]], rng.next()) is not none {
        crosses = model.edges_cross(pile[a], pile[b])
        expected.push(([a, b], if crosses { :edges_cross } else { :interiors_overlap }))
      }
    }
  }

  (_, report) = PointMap<Int>.new_forgiving(copy pile, edit rng)
  report.map(entry => (entry.polygons, entry.fault)) == expected
    and report.all(entry => match entry.fault {
      :edges_cross => near.is_a_crossing(entry, pile)
      :interiors_overlap => near.is_a_faulty_corner(entry, just_named(entry, pile))
      else => entry.near == alone[entry.polygons[0]]?.near
    })
}

// Empties the polygons that an entry doesn't name, so that their corners don't count as its place.
fn just_named(entry: Refusal, pile: [Polygon<Int>]) -> List<Polygon<Int>> {
  pile.map(polygon => if entry.polygons.has(Size(polygon.label)) {
    polygon
  } else {
    Polygon { label: polygon.label, outline: [] }
  })
}

fn main() -> u8 {
  wrong = parallel.filled_by(piles, seed => {
    var rng = random.stream(seed, 1)
    not is_reported_right(draw(seed), edit rng)
  })

  seed = wrong.find(true) else return 0
  Log.line("{wrong.count(is_wrong => is_wrong)} piles are wrong. The first has the seed {seed}:")
  Log.line("{draw(seed)}")
  1
}
