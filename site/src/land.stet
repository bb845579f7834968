// What stands on each square, and what the player may build there.
import json { Json }
import ./grid { Spot }

pub table Tile | symbol: Char | label: Str {
  grass        | '.'          | "Grass"
  water        | '~'          | "Water"
  woods        | 'T'          | "Woods"
  rocks        | '^'          | "Rocks"
  lane         | '+'          | "Lane"
  bridge       | '='          | "Footbridge"
  cottage      | 'h'          | "Cottage"
  storefront   | 'S'          | "Storefront"
}

pub Tile is Json

pub fn Tile.is_walkable(self) -> Bool { self is :lane | :bridge }
pub fn Tile.is_building(self) -> Bool { self is :cottage | :storefront }

// The four things that a player can do to a square. None of them says what's sold.
pub type Work = lane | cottage | storefront | clear

// What a square becomes, or none if that work can't be done there.
pub table outcome(work: Work, tile: Tile) -> Tile? {
  :lane       | :grass                           => :lane
  :lane       | :water                           => :bridge
  :cottage    | :grass                           => :cottage
  :storefront | :grass                           => :storefront
  :clear      | :bridge                          => :water
  :clear      | :lane or :cottage or :storefront => :grass
  _           | _                                => none
}

pub data Land { tiles: List<Tile> } where tiles.size == grid.size
pub Land is Json

// Reads a picture that has a symbol for each square. Whatever it leaves out is grass.
pub fn Land.drawn_as(picture: Str) -> Land {
  var tiles = List.filled(grid.size, Tile.grass)
  for y, line in picture.lines() {
    for x, symbol in line.chars.list() {
      spot = grid.at(x, y) else panic("the picture is larger than the map")
      tiles[spot] = Tile.all.first_where(tile => tile.symbol == symbol) else panic("no such symbol")
    }
  }

  Land { tiles }
}

pub fn Land.at(self, spot: Spot) -> Tile { @tiles[spot] }

pub fn Land.count(self, tile: Tile) -> Int { @tiles.count(other => other == tile) }

pub fn Land.spots_with(self, tile: Tile) -> List<Spot> {
  // Every such square is listed, and only once, since they're in order.
  claim every spot: Spot { result.has(spot) == (@tiles[spot] == tile) }
  claim every later in 0..result.size {
    every earlier in 0..later { result[earlier] < result[later] }
  }

  claim result.size == @tiles.count(other => other == tile)

  var spots = List<Spot>()
  for spot in 0..grid.size {
    if @at(spot) == tile { spots.push(spot) }
  }

  spots
}
