// Quarters of a square, so that many of the ways run along an edge or through a corner.
type Across = Int where 0 <= it < 4 * grid.columns
type Down = Int where 0 <= it < 4 * grid.rows

fn in_quarters(x: Across, y: Down) -> Place {
  Place.at(F64(x) / 4.0, F64(y) / 4.0) else panic("that's on the map")
}

test "a way is a shortest chain of neighbors, each touched by the line" (
  x0: Across,
  y0: Down,
  x1: Across,
  y1: Down,
) {
  (from, to) = (in_quarters(x0, y0), in_quarters(x1, y1))
  places = [from] + from.way_to(to)
  expect places.last()?.spot == to.spot and places.size - 1 == grid.distance(from.spot, to.spot)
  for i in 1..places.size {
    (here, middle) = (places[i], Place.middle_of(places[i].spot))
    expect grid.neighbors(places[i - 1].spot).has(here.spot)
    expect max((here.x - middle.x).abs(), (here.y - middle.y).abs()) < 0.501
    expect ((here.x - from.x) * (to.y - from.y) - (here.y - from.y) * (to.x - from.x)).abs() < 0.001
  }
}
