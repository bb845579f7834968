// How far it is from each storefront to everywhere else. People keep to lanes and bridges, and a
// walk is as long as the number of those squares that it crosses.
import ./grid { Spot }
import ./land { Land }

part proofs/walks

// No walk crosses a square twice.
pub type Steps = Int where 1 <= it <= grid.size

// The walk to each square from one storefront.
type Reach = [Steps?; grid.size]

pub type Walks { pub readonly homes: List<Spot>, from_storefront: Map<Spot, Reach> }

pub fn Walks.new(land: Land) -> Walks {
  // The households are the cottages on the map, once each.
  claim every spot: Spot { result.homes.has(spot) == (land.tiles[spot] == :cottage) }
  claim result.homes.size == land.tiles.count(tile => tile == :cottage)
  claim result.is_measured_on(land)
  claim never panics
  claim terminates

  Walks {
    homes: land.spots_with(:cottage),
    from_storefront: Map.of(land.spots_with(:storefront), spot => (spot, measure_from(land, spot))),
  }
}

// This is none if no lane joins the two. `home` may be any square, so the map can also show where a
// cottage would shop if it were built.
pub fn Walks.between(self, home: Spot, storefront: Spot) -> Steps? {
  (try @from_storefront.get(storefront))[home]
}

// Whether someone can get from `home` to `storefront` by crossing just these squares, in order.
pub spec fn is_walk(land: Land, home: Spot, storefront: Spot, squares: [Spot]) -> Bool {
  squares.size > 0
    and grid.touches(squares[0], home)
    and grid.touches(storefront, squares[squares.size - 1])
    and (every square in squares { land.tiles[square] is :lane | :bridge })
    and every i in 1..squares.size { grid.touches(squares[i], squares[i - 1]) }
}

// If there's any way to a storefront from a cottage, or from any other square beside the lanes, the
// walk that's measured is no longer.
pub proof fn no_walk_is_shorter(land: Land, home: Spot, storefront: Spot, squares: [Spot]) {
  require land.tiles[home] is not :lane | :bridge
  require land.tiles[storefront] == :storefront
  require is_walk(land, home, storefront, squares)
  claim Walks(land).between(home, storefront) is some(length) and length <= squares.size

  spec steps = Walks(land).from_storefront[storefront]
  no_shortcut(land, storefront, steps, home, squares)
}

// A walk that's measured can really be walked, in just that many squares.
pub proof fn measured_walk_is_real(land: Land, home: Spot, storefront: Spot) {
  require land.tiles[home] is not :lane | :bridge
  claim if Walks(land).between(home, storefront) is some(length) {
    any squares: List<Spot> {
      is_walk(land, home, storefront, squares) and squares.size == length
    }
  }

  if Walks(land).between(home, storefront) is some(length) {
    spec steps = Walks(land).from_storefront[storefront]
    way_back_is_a_walk(land, storefront, steps, home, length)
  }
}

pub fn Walks.is_cut_off(self, home: Spot) -> Bool {
  claim result == every storefront: Spot { @between(home, storefront) is none }

  @from_storefront.all((_, steps) => steps[home] is none)
}

// The squares of a shortest walk, with both of its ends. It's empty if there's no way.
pub fn Walks.route(self, land: Land, home: Spot, storefront: Spot) -> List<Spot> {
  length = @between(home, storefront) else return []
  var route: List<Spot> = [home], here = home
  for left in reverse 1..=length {
    here = grid.neighbors(here).first_where(next => {
      land.at(next).is_walkable() and @between(next, storefront) == left
    }) else panic("a measured walk has a next square")

    route.push(here)
  }

  route + [storefront]
}

// A breadth-first search. A lane counts its own square, and anything that stands beside a lane is
// as far away as the nearest such lane.
fn measure_from(land: Land, storefront: Spot) -> Reach {
  proved require land.tiles[storefront] == :storefront
  claim is_measured(land, storefront, result)

  var steps: Reach = [none; grid.size]
  var queue = Deque<(Spot, Int)>()
  queue.push_back((storefront, 0))
  while queue.pop_front() is some((here, walked)) {
    invariant is_searching(land, storefront, steps, queue.items())
    decreases queue.size + steps.count(length => length is none)

    spec work_left = queue.size + steps.count(length => length is none)
    for done, next in grid.neighbors(here) {
      invariant is_searching(land, storefront, steps, [(here, walked)] + queue.items())
      invariant every i in 0..done { is_no_further(land, steps, grid.neighbors(here)[i], walked) }
      invariant queue.size + steps.count(length => length is none) <= work_left

      if steps[next] is not none { continue }
      if land.at(next).is_walkable() {
        steps[next] = walked + 1
        queue.push_back((next, walked + 1))
      } else if walked > 0 {
        steps[next] = walked
      }
    }
  }

  steps
}
