// What a tile's sweep keeps true, so that each chain that it finds goes from west to east.

part of tile_sweep

spec fn TileSweep.is_sound(self, points: [Point]) -> Bool {
  @has_sound_stops(points)
    and 1 <= @strands.size == @found.chains.size
    and every item in 1..@strands.size { @strands[item].is_end_of(@found.chains[item], points) }
}

spec fn TileSweep.has_sound_stops(self, points: [Point]) -> Bool {
  (every corner in @corners { corner.is_in(points) })
    and (every passage in @western { passage.edge.goes_east(points) })
    and every passage in @passages { passage.edge.goes_east(points) }
}

spec fn Strand.is_end_of(self, chain: Chain, points: [Point]) -> Bool {
  @lower.goes_east(points)
    and @upper.goes_east(points)
    and chain.last == @lower.to
    and (chain.first < chain.last) == (@lower.step == 1)
    and goes_east(points, chain.first, chain.last)
}

spec fn Corner.is_in(self, points: [Point]) -> Bool {
  1 <= @at < points.size - 1
    and @rank == points[@at].rank()
    and points[@at - 1] != points[@at]
    and points[@at] != points[@at + 1]
}

spec fn Edge.goes_east(self, points: [Point]) -> Bool {
  @step is -1 | 1
    and @to < points.size
    and 0 <= @to - @step < points.size
    and points[@to - @step] < points[@to]
}

spec fn all_go_east(edges: [Edge], points: [Point]) -> Bool {
  every edge in edges { edge.goes_east(points) }
}
