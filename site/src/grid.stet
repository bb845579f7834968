// The map's squares, which are numbered row by row from the top left corner.

pub const columns = 18
pub const rows = 12
pub const size = columns * rows

pub type Spot = Int where 0 <= it < size

pub const middle: Spot = rows / 2 * columns + columns / 2

pub fn column(spot: Spot) -> Int { spot % columns }
pub fn row(spot: Spot) -> Int { spot / columns }

// Returns none for a square that's off the map.
pub fn at(x: Int, y: Int) -> Spot? {
  if 0 <= x < columns and 0 <= y < rows { y * columns + x } else { none }
}

pub fn shifted(spot: Spot, right: Int, down: Int) -> Spot? {
  at(column(spot) + right, row(spot) + down)
}

// How many squares across and down one is from the other, whatever lies between.
pub fn distance(one: Spot, other: Spot) -> Int {
  (column(one) - column(other)).abs() + (row(one) - row(other)).abs()
}

// Whether two squares share a side. Nobody walks diagonally, or round the edge of the map.
pub spec fn touches(one: Spot, other: Spot) -> Bool {
  opaque

  (one % columns - other % columns).abs() + (one / columns - other / columns).abs() == 1
}

pub fn neighbors(spot: Spot) -> List<Spot> {
  claim every other: Spot { result.has(other) == touches(spot, other) }

  [(0, 1), (1, 0), (-1, 0), (0, -1)].filter_map(((right, down)) => shifted(spot, right, down))
}
