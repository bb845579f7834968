import random
import ./land { Tile }

test "a walk counts the lanes and bridges that it crosses" {
  walks = Walks(Land.drawn_as("S+=+h\n.h~.."))
  expect walks.homes == [4, 19]
  expect walks.between(4, 0) == 3 and walks.between(19, 0) == 1
}

test "nobody walks over grass, through a building or round a corner" {
  walks = Walks(Land.drawn_as("S+.+h\nh.h\n\nS+h+h"))
  expect walks.homes.filter(home => not walks.is_cut_off(home)) == [56]
}

test "a route takes the shorter way round" {
  land = Land.drawn_as("+++++\n+...+\n+S++h")
  expect Walks(land).route(land, 40, 37) == [40, 39, 38, 37]
}

// The slow way: widen the set of lanes in reach by one step at a time, until one touches the home.
fn slow_walk(land: Land, home: Spot, storefront: Spot) -> Int? {
  lanes = land.spots_with(:lane) + land.spots_with(:bridge)
  var reached = lanes.filter(lane => touches(lane, storefront))
  for steps in 1..=lanes.size {
    if reached.any(lane => touches(lane, home)) { return steps }
    wider = lanes.filter(lane => reached.any(other => other == lane or touches(other, lane)))
    if wider == reached { break }
    reached = wider
  }

  none
}

fn touches(a: Spot, b: Spot) -> Bool { (a % 18 - b % 18).abs() + (a / 18 - b / 18).abs() == 1 }

test "walks and routes agree with a slow search" (seed: u64) {
  mix: List<Tile> = [
    :lane, :lane, :lane, :lane, :lane, :bridge, :bridge, :cottage, :storefront, :grass,
  ]
  var rng = random.new(seed)
  land = Land { tiles: List.filled_by(grid.size, _ => mix[rng.below(mix.size)]) }
  walks = Walks(land)
  storefronts = land.spots_with(:storefront)
  if walks.homes.is_empty() or storefronts.is_empty() { return }

  (home, storefront) =
    (walks.homes[rng.below(walks.homes.size)], storefronts[rng.below(storefronts.size)])
  route = walks.route(land, home, storefront)
  steps = slow_walk(land, home, storefront)
  expect walks.between(home, storefront) == steps
  expect route.size == (steps.map(n => n + 2) else 0)
  for i in 1..route.size {
    expect touches(route[i - 1], route[i])
    expect i == route.size - 1 or land.at(route[i]).is_walkable()
  }
}

test "a cottage on any square is a household" {
  walks = Walks(Land { tiles: List.filled(grid.size, Tile.cottage) })
  expect walks.homes == List.filled_by(216, spot => Spot(spot))
}

test "a lane may wind over the whole map" {
  (row, right, left) = ("+".repeat(18), ".".repeat(17) + "+", "+")
  land = Land.drawn_as(
    ["S" + row[1..], right, row, left, row, right, row, left, row, right, row, "h"].join("\n")
  )
  expect Walks(land).between(198, 0) == 112 and Walks(land).route(land, 198, 0).size == 114
}
