// How a skip list's links stand for a plain list.

part of skip_list

// No two towers share a link, and the first has every level.
spec fn are_stacked(towers: [Tower], link_count: Int, levels: Int) -> Bool {
  towers.size >= 1
    and towers[0].height == levels
    and (every tower in towers {
      1 <= tower.height <= levels and tower.first_link + tower.height <= link_count
    })
    and every later, tower in towers {
      every item in 0..later {
        towers[item].first_link + towers[item].height <= tower.first_link
      }
    }
}

spec fn are_inverse(order: [u32], places: [Int]) -> Bool {
  order.size >= 1
    and order[0] == end
    and (every place, item in order { item < places.size and places[item] == place })
    and every item, place in places {
      place == -1 or (0 <= place < order.size and order[place] == item)
    }
}

// Says whether `next` is the first item after this one that's tall enough to be on this level.
spec fn is_next(towers: [Tower], places: [Int], item: Int, level: Int, next: Int) -> Bool {
  0 <= item < towers.size
    and 0 <= next < towers.size
    and places.size == towers.size
    and (next == end or (places[item] < places[next] and level < towers[next].height))
    and every other, tower in towers {
      if places[item] < places[other] and level < tower.height {
        next != end and places[next] <= places[other]
      }
    }
}

// Says whether an item in the list is at `from` or after it, and before `to`.
spec fn is_between(places: [Int], from: u32, item: u32, to: u32) -> Bool {
  max(from, max(item, to)) < places.size
    and 0 <= places[from] <= places[item]
    and (to == end or places[item] < places[to])
}

spec fn SkipList.link_from(self, item: u32, level: Int) -> u32 {
  require item < @towers.size and 0 <= level < @towers[item].height

  @links[@towers[item].link(level)]
}

spec fn PlainList.with_item(self, at: Int, item: u32) -> PlainList {
  require 0 <= at <= @order.size

  PlainList {
    order: @order[..at] + [item] + @order[at..],
    places: @places.map(place => if place < at { place } else { place + 1 }) + [at],
  }
}

spec fn PlainList.without(self, at: Int) -> PlainList {
  require 0 <= at < @order.size

  PlainList {
    order: @order.without(at),
    places: @places.map(place => if place < at {
      place
    } else if place == at {
      -1
    } else {
      place - 1
    }),
  }
}
