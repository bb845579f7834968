// How far it is from each storefront to everywhere else. People keep to lanes and bridges, and a
// walk is as long as the number of those squares that it crosses.
import ./grid { Spot }
import ./land { Land }

// No walk crosses a square twice.
pub type Steps = Int where 1 <= it <= grid.size

// The walk to each square from one storefront.
type Reach = [Steps?; grid.size]

pub type Walks { pub readonly homes: List<Spot>, from_storefront: Map<Spot, Reach> }

pub fn Walks.new(land: Land) -> Walks {
  // The households are the cottages on the map, once each.
  claim every spot: Spot { result.homes.has(spot) == (land.tiles[spot] == :cottage) }
  claim result.homes.size == land.tiles.count(tile => tile == :cottage)

  Walks {
    homes: land.spots_with(:cottage),
    from_storefront: Map.of(land.spots_with(:storefront), spot => (spot, measure_from(land, spot))),
  }
}

// This is none if no lane joins the two. `home` may be any square, so the map can also show where a
// cottage would shop if it were built.
pub fn Walks.between(self, home: Spot, storefront: Spot) -> Steps? {
  (try @from_storefront.get(storefront))[home]
}

pub fn Walks.is_cut_off(self, home: Spot) -> Bool {
  @from_storefront.all((_, steps) => steps[home] is none)
}

// The squares of a shortest walk, with both of its ends. It's empty if there's no way.
pub fn Walks.route(self, land: Land, home: Spot, storefront: Spot) -> List<Spot> {
  length = @between(home, storefront) else return []
  var route: List<Spot> = [home], here = home
  for left in reverse 1..=length {
    here = grid.neighbors(here).first_where(next => {
      land.at(next).is_walkable() and @between(next, storefront) == left
    }) else panic("a measured walk has a next square")

    route.push(here)
  }

  route + [storefront]
}

// A breadth-first search. A lane counts its own square, and anything that stands beside a lane is
// as far away as the nearest such lane.
fn measure_from(land: Land, storefront: Spot) -> Reach {
  var steps: Reach = [none; grid.size]
  var queue = Deque<(Spot, Int)>()
  queue.push_back((storefront, 0))
  while queue.pop_front() is some((here, walked)) {
    for next in grid.neighbors(here) {
      if steps[next] is not none { continue }
      if land.at(next).is_walkable() {
        steps[next] = walked + 1
        queue.push_back((next, walked + 1))
      } else if walked > 0 {
        steps[next] = walked
      }
    }
  }

  steps
}
