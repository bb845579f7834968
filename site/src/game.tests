test "a cottage needs a settler, and clearing one frees them" {
  var game = Game(:banks)
  for spot in 9 * 18 + 1..9 * 18 + 6 { game.build(:cottage, spot) }
  expect game.town.land.count(:cottage) == 14
  expect game.refusal(:cottage, 9 * 18 + 6) == :no_settlers

  game.build(:clear, 9 * 18 + 1)
  expect game.settlers_waiting() == 1
}

test "the timber for bridges runs out, but lanes don't" {
  var game = Game(:banks)
  for y in 2..8 { game.build(:lane, y * 18 + 9) }
  expect game.town.land.count(:bridge) == 3
  expect game.refusal(:lane, valley.ford) == :no_timber
  expect game.refusal(:lane, valley.ford + 19) is none
}

test "each valley starts with its own timber and settlers" {
  stocks = Valley.all.map(valley => (Game(valley).bridges_left(), Game(valley).settlers_waiting()))
  expect stocks == [(some(3), some(3)), (some(6), some(8)), (some(2), some(8)), (none, none)]
}

test "the meadow has no limits" {
  var game = Game(:meadow)
  for spot in 36..144 { game.build(:cottage, spot) }
  expect game.town.land.count(:cottage) == 108 and game.settlers_waiting() is none
}

test "left alone, a valley sustains a baker and nothing else" {
  var game = Game(each(Valley.banks, Valley.crag, Valley.isles))
  for _ in 0..30 { game.advance() }
  expect Trade.all.filter(trade => game.progress.has_earned(trade)) == [Trade.baker]
}

test "the first footbridge ruins a baker, and a barber takes the storefront" {
  var game = Game(:banks)
  expect game.town.shops.values().map(shop => shop.trade) == [Trade.baker, Trade.baker]

  game.build(:lane, valley.ford)
  for _ in 0..20 { game.advance() }
  expect game.town.shops[98].trade == :barber and game.town.shops[100].trade == :baker
  expect game.progress.sustained_count() == 2
}

test "a ruined shop's prices are kept for thirty days" {
  var game = Game(:banks)
  game.build(:lane, valley.ford)
  while game.town.day < 37 { game.advance() }

  // The west bank's baker last traded on day 8.
  expect game.prices.lines_of(:baker).map(line => line.points.size) == [1, 30]
  game.advance()
  expect game.prices.lines_of(:baker).map(line => line.points.size) == [30]
}

fn crowded() -> Game {
  var game = Game(:meadow)
  for spot in 0..grid.size {
    game.build(
      if spot / 18 % 3 == 1 or spot % 18 == 8 {
        :lane
      } else if spot % 3 == 0 {
        :storefront
      } else {
        :cottage
      },
      spot,
    )
  }

  game
}

test "a meadow that's built over from edge to edge runs, and reads back from its save" {
  set_time_limit(120s)
  var game = crowded()
  for _ in 0..60 { game.advance() }
  expect game.town.shops.size > 15
  expect json.try_decode<Game>(json.encode(game)) == game
}

test "two bakers across a lane from each other in a crowded meadow differ in color" {
  set_time_limit(120s)
  var game = crowded()
  for _ in 0..60 { game.advance() }
  (north, south) = (game.town.shops[57], game.town.shops[93])
  expect north.trade == :baker and south.trade == :baker
  expect north.color != south.color
}

// README.md asks the owner whether this should stay so.
test "a lone baker who cuts the price for a far hamlet is ruined on the way down" {
  var game = Game(:meadow)
  game.build(:storefront, 90)
  for lane in 91..=100 { game.build(:lane, lane) }
  for home in [73, 74, 109] { game.build(:cottage, home) }
  for _ in 0..10 { game.advance() }
  expect game.progress.is_sustained(:baker)

  for lane in [62, 80, 116, 134] { game.build(:lane, lane) }
  for home in [44, 61, 63, 81, 82, 101, 117, 118, 133, 135, 152] { game.build(:cottage, home) }
  var prices = List<Text>()
  for _ in 0..10 {
    prices.push(if game.town.shops.get(90) is some(shop) { "{shop.price}" } else { "closed" })
    game.advance()
  }

  expect prices.join(" ") == "12 11 10 9 8 7 6 5 closed 4"
}
