// A Place is an exact point of the map, where a Spot is a whole square. sight.stet says where one
// is on the screen.
import ./grid { Spot }

// `x` and `y` are in squares from the map's top left corner, and lie in `spot` or on its edge.
pub data Place { spot: Spot, x: F64, y: F64 }

// Returns none for a point that's off the map.
pub fn Place.at(x: F64, y: F64) -> Place? {
  Place { spot: try grid.at(try x.floor().to_int(), try y.floor().to_int()), x, y }
}

// The top left one.
pub fn Place.corner_of(spot: Spot) -> Place {
  Place { spot, x: F64(grid.column(spot)), y: F64(grid.row(spot)) }
}

pub fn Place.middle_of(spot: Spot) -> Place {
  Place { spot, x: F64(grid.column(spot)) + 0.5, y: F64(grid.row(spot)) + 0.5 }
}

// Where the straight way to `end` enters each new square, which shares a side with the one before.
// A quick drag skips squares, and this fills them in, so that a lane has no gaps.
pub fn Place.way_to(self, end: Place) -> List<Place> {
  var places = List<Place>(), spot = @spot
  while spot != end.spot {
    (column, row) = (grid.column(spot), grid.row(spot))
    right = (grid.column(end.spot) - column).clamp(-1, 1)
    down = (grid.row(end.spot) - row).clamp(-1, 1)
    (across, below) = (leaves_at(column, right, @x, end.x), leaves_at(row, down, @y, end.y))
    spot += if across <= below { right } else { down * grid.columns }

    part = min(across, below)
    places.push(Place { spot, x: @x + (end.x - @x) * part, y: @y + (end.y - @y) * part })
  }

  places
}

// How far along the way, from 0 to 1, it leaves this column or row. It's more if it never does.
fn leaves_at(index: Int, step: Int, from: F64, to: F64) -> F64 {
  if step == 0 { 2.0 } else { (F64(index + max(step, 0)) - from) / (to - from) }
}
