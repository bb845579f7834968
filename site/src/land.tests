test "a picture is read row by row, and the rest is grass" {
  land = Land.drawn_as("h+S\n~=h")
  expect land.spots_with(:cottage) == [0, 20]
  expect land.at(19) == :bridge and land.at(2) == :storefront
  expect land.count(:grass) == 210
}

test "clearing a square gives back what was there before the work" (work: Work, tile: Tile) {
  if work != :clear and outcome(work, tile) is some(built) { expect outcome(:clear, built) == tile }
}

test "woods and rocks stay, and only a lane crosses water" (work: Work) {
  expect outcome(work, :woods) is none and outcome(work, :rocks) is none
  expect outcome(work, :water) == if work == :lane { some(Tile.bridge) } else { none }
}
