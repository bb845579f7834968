// Why the search in walks.stet finds the shortest walks. Each length that it writes down is backed
// by a neighbor's, so the walk is real, and no neighbor offers a shorter one.
part of walks

spec fn Walks.is_measured_on(self, land: Land) -> Bool {
  (every spot: Spot {
    @from_storefront.has(spot) == (land.tiles[spot] == :storefront)
  }) and every storefront, steps in @from_storefront { is_measured(land, storefront, steps) }
}

spec fn is_measured(land: Land, storefront: Spot, steps: Reach) -> Bool {
  (every spot: Spot { is_backed(land, storefront, steps, spot) })
    and every spot: Spot { is_settled(land, storefront, steps, spot) }
}

// Stepping onto a lane or a bridge adds one to the walk, and stepping off adds nothing.
spec fn toll(land: Land, spot: Spot) -> Int {
  if land.tiles[spot] is :lane | :bridge { 1 } else { 0 }
}

// How far a walker has come on reaching this square. It's none if no walk goes on from there.
spec fn walked_to(land: Land, storefront: Spot, steps: Reach, spot: Spot) -> Int? {
  if spot == storefront { return 0 }
  if toll(land, spot) == 1 and steps[spot] is some(length) { length } else { none }
}

spec fn comes_from(land: Land, storefront: Spot, steps: Reach, spot: Spot, before: Spot) -> Bool {
  grid.touches(before, spot)
    and steps[spot] is some(length)
    and walked_to(land, storefront, steps, before) == length - toll(land, spot)
}

spec fn is_backed(land: Land, storefront: Spot, steps: Reach, spot: Spot) -> Bool {
  steps[spot] is none or any before: Spot { comes_from(land, storefront, steps, spot, before) }
}

spec fn is_no_further(land: Land, steps: Reach, spot: Spot, walked: Int) -> Bool {
  walked + toll(land, spot) == 0
    or (steps[spot] is some(length) and length <= walked + toll(land, spot))
}

// No neighbor would be reached sooner by way of this square.
spec fn is_settled(land: Land, storefront: Spot, steps: Reach, spot: Spot) -> Bool {
  walked_to(land, storefront, steps, spot) is not some(walked) or every next: Spot {
    if grid.touches(spot, next) { is_no_further(land, steps, next, walked) }
  }
}

// Partway through the search, the squares that aren't settled are waiting, nearest first.
spec fn is_searching(land: Land, storefront: Spot, steps: Reach, waiting: [(Spot, Int)]) -> Bool {
  (every spot: Spot { is_backed(land, storefront, steps, spot) })
    and (every spot: Spot {
      is_settled(land, storefront, steps, spot) or any entry in waiting { entry.0 == spot }
    })
    and (every later in 0..waiting.size {
      every earlier in 0..later { waiting[earlier].1 <= waiting[later].1 }
    })
    and every entry in waiting {
      walked_to(land, storefront, steps, entry.0) == entry.1
        and entry.1 + steps.count(length => length is none) <= grid.size
        and every spot: Spot {
          if steps[spot] is some(length) { length <= entry.1 + toll(land, spot) }
        }
    }
}

proof fn no_shortcut(land: Land, storefront: Spot, steps: Reach, end: Spot, squares: [Spot]) {
  require land.tiles[storefront] == :storefront and is_measured(land, storefront, steps)
  require is_walk(land, end, storefront, squares)
  claim steps[end] is some(length) and length <= squares.size + toll(land, end)

  if squares.size > 1 {
    no_shortcut(land, storefront, steps, squares[0], squares[1..])
  }
}

proof fn way_back_is_a_walk(land: Land, storefront: Spot, steps: Reach, end: Spot, count: Int) {
  require is_measured(land, storefront, steps)
  require count > 0 and steps[end] is some(length) and count == length - toll(land, end)
  claim any squares: List<Spot> {
    is_walk(land, end, storefront, squares) and squares.size == count
  }

  decreases count

  prove every before: Spot {
    if comes_from(land, storefront, steps, end, before) {
      any squares: List<Spot> {
        is_walk(land, end, storefront, squares) and squares.size == count
      }
    }
  } by {
    if count == 1 {
      prove is_walk(land, end, storefront, [before])
    } else {
      way_back_is_a_walk(land, storefront, steps, before, count - 1)
      prove every rest: List<Spot> {
        if is_walk(land, before, storefront, rest) {
          is_walk(land, end, storefront, [before] + rest)
        }
      }
    }
  }
}
