// Builds a map from any polygons, and reports all that's wrong with them.

import random
import ./broken
import ./build
import ./clashes
import ./layers { Layers }
import ./refusal { Refusal }
import ./ring { Given, Ring }

pub fn map_and_report(
  polygon_count: Size,
  take given: List<Given>,
  edit rng: random.Rng,
) -> (Layers, List<Refusal>) {
  claim result.0.base.search.polygon_count == polygon_count

  var (rings, report) = broken.tidy(given)

  // The tiles soon tell whether everything fits, and then there's no need for the slower sweeps.
  base = build.atlas(polygon_count, rings, edit rng) catch _ {
    map = untangle(polygon_count, rings, edit report, edit rng)
    return (map, report)
  }

  (Layers { base }, report)
}

fn untangle(
  polygon_count: Size,
  take rings: List<Ring>,
  edit report: List<Refusal>,
  edit rng: random.Rng,
) -> Layers {
  report.append(broken.remove_tangled(edit rings, rng.next()))
  pairs = clashes.find(polygon_count, rings, edit rng)
  map = Layers.of(polygon_count, rings, pairs, edit rng)
  report.append(pairs)
  report.sort_with((a, b) => a.polygons < b.polygons)
  map
}
