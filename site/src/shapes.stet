// Turns squares of the map into SVG coordinates and paths.
import ./grid { Spot }

pub const square = 48
pub const width = grid.columns * square
pub const height = grid.rows * square

fn middle(index: Int) -> Int { index * square + square / 2 }

pub fn x(spot: Spot) -> Int { middle(grid.column(spot)) }
pub fn y(spot: Spot) -> Int { middle(grid.row(spot)) }

// Things are drawn round the origin, and this transform puts one in the middle of its square.
pub fn transform(spot: Spot) -> Text { "translate({x(spot)} {y(spot)})" }

// Joins the middles of neighboring squares, and fills each block of four. With a wide, round stroke
// that makes one soft shape. If it `overflows`, it carries on past the map's edge, as a river does.
pub fn blob(spots: [Spot], overflows: Bool = false) -> Text {
  members = Set.of(spots)
  var path = ""
  for row in -1..=grid.rows {
    for column in -1..=grid.columns {
      if not covers(members, column, row, overflows) { continue }
      has_right = covers(members, column + 1, row, overflows)
      has_below = covers(members, column, row + 1, overflows)
      start = "M{middle(column)} {middle(row)}"
      if has_right and has_below and covers(members, column + 1, row + 1, overflows) {
        path.add("{start}h{square}v{square}h-{square}z")
      } else {
        path.add("{start}h{if has_right { square } else { 0 }}")
        if has_below { path.add("{start}v{square}") }
      }
    }
  }

  path
}

fn covers(members: Set<Spot>, column: Int, row: Int, overflows: Bool) -> Bool {
  spot = if overflows {
    grid.at(column.clamp(0, grid.columns - 1), row.clamp(0, grid.rows - 1))
  } else {
    grid.at(column, row)
  }

  spot is some(found) and members.has(found)
}

pub fn through(spots: [Spot]) -> Text { "M" + spots.map(spot => "{x(spot)} {y(spot)}").join("L") }

// A number below `choices` that looks random but is always the same for a square.
pub fn variety(spot: Spot, choices: Int) -> Int { (spot * spot * 31 + spot * 17) % 101 % choices }

expect blob([0, 1]) == "M24 24h48M72 24h0"
expect blob([0, 1, 18, 19]).starts_with("M24 24h48v48h-48z")
expect through([19, 1]) == "M72 72L72 24"
