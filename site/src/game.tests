import ./blueprints
import ./market { Shop }
import ./squares { pims_bakery, spot_of, tillys_bakery }

test "a cottage needs a settler, and clearing one frees them" {
  var game = Game(:banks)
  for spot in 9 * 18 + 1..9 * 18 + 6 { game.build(:cottage, spot) }
  expect game.town.land.count(:cottage) == 14
  expect game.refusal(:cottage, 9 * 18 + 6) == :no_settlers

  game.build(:clear, 9 * 18 + 1)
  expect game.settlers_waiting() == 1
}

test "the timber for bridges runs out, but lanes don't" {
  var game = Game(:banks)
  for y in 2..8 { game.build(:lane, y * 18 + 9) }
  expect game.town.land.count(:bridge) == 3
  expect game.refusal(:lane, valley.ford) == :no_timber
  expect game.refusal(:lane, valley.ford + 19) is none
}

test "each valley starts with its own timber and settlers" {
  stocks = Valley.all.map(valley => (Game(valley).bridges_left(), Game(valley).settlers_waiting()))
  expect stocks == [(some(3), some(3)), (some(6), some(8)), (some(2), some(8)), (none, none)]
}

test "the meadow has no limits" {
  var game = Game(:meadow)
  for spot in 36..144 { game.build(:cottage, spot) }
  expect game.town.land.count(:cottage) == 108 and game.settlers_waiting() is none
}

test "left alone, a valley sustains a baker and nothing else" {
  var game = Game(each(Valley.banks, Valley.crag, Valley.isles))
  for _ in 0..30 { game.advance() }
  expect Trade.all.filter(trade => game.progress.has_earned(trade)) == [Trade.baker]
}

test "the first footbridge ruins a baker, and a barber takes the storefront" {
  var game = Game(:banks)
  expect game.town.shops.values().map(shop => shop.trade) == [Trade.baker, Trade.baker]

  game.build(:lane, valley.ford)
  for _ in 0..20 { game.advance() }
  expect game.town.shops[spot_of(pims_bakery)].trade == :barber
  expect game.town.shops[spot_of(tillys_bakery)].trade == :baker
  expect game.progress.sustained_count() == 2
}

test "a ruined shop's prices are kept for thirty days" {
  var game = Game(:banks)
  game.build(:lane, valley.ford)
  while game.town.day < 37 { game.advance() }

  // The west bank's baker last traded on day 8.
  expect game.prices.lines_of(:baker).map(line => line.points.size) == [1, 30]
  game.advance()
  expect game.prices.lines_of(:baker).map(line => line.points.size) == [30]
}

fn crowded() -> Game {
  var game = Game(:meadow)
  for spot in 0..grid.size {
    game.build(
      if spot / 18 % 3 == 1 or spot % 18 == 8 {
        :lane
      } else if spot % 3 == 0 {
        :storefront
      } else {
        :cottage
      },
      spot,
    )
  }

  game
}

test "a meadow that's built over from edge to edge runs, and reads back from its save" {
  set_time_limit(120s)
  var game = crowded()
  for _ in 0..60 { game.advance() }
  expect game.town.shops.size > 15
  expect json.try_decode<Game>(json.encode(game)) == game
}

test "a shop that opens across a lane from a rival in a crowded meadow differs in color" {
  set_time_limit(120s)
  var game = crowded(), has_run_out_of_colors = false
  for _ in 0..60 {
    game.advance()
    spot = game.town.storefront_of(game.town.day) else continue
    newcomer = game.town.shops[spot]
    rivals = game.town.spots_of(newcomer.trade).filter(other => other != spot)
    for other in rivals.filter(other => (other - spot).abs() == 36) {
      expect game.town.shops[other].color != newcomer.color
      if rivals.size >= market.color_count { has_run_out_of_colors = true }
    }
  }

  expect has_run_out_of_colors
}

fn prices_over(edit game: Game, spot: Spot, days: Int) -> Text {
  var prices = List<Text>()
  for _ in 0..days {
    game.advance()
    prices.push(if game.town.shops.get(spot) is some(shop) { "{shop.price}" } else { "closed" })
  }

  prices.join(" ")
}

test "a lone baker who cuts the price for a far hamlet stops at the last one that pays" {
  var game = blueprints.far_hamlet()
  baker = copy game.town.shops[90]
  expect baker.price == 12
  expect prices_over(edit game, 90, 4) == "11 10 10 10"

  for _ in 0..20 {
    game.advance()
    expect game.town.shops[90] == Shop { ..baker, price: 10, missed_on: [] }
    expect market.takings(Walks(game.town.land), game.town.shops, 90) == 30
    expect game.progress.is_sustained(:baker)
  }
}

test "one more neighbor lets that baker come down further" {
  var game = blueprints.far_hamlet()
  for _ in 0..4 { game.advance() }
  game.build(:cottage, 110)
  expect prices_over(edit game, 90, 4) == "9 8 8 8"
  expect market.customers(Walks(game.town.land), game.town.shops, :baker, :shop(90)) == 4
  expect game.town.shops[90].missed_on.is_empty()
}

test "with one neighbor fewer that baker misses the rent, and comes down until it closes" {
  var game = blueprints.far_hamlet()
  for _ in 0..4 { game.advance() }
  game.build(:clear, 74)
  expect prices_over(edit game, 90, 6) == "9 8 7 6 closed 4"
  expect game.town.shops[90].trade == :baker
}

test "a price war still ruins Pim" {
  var game = Game(:banks)
  game.build(:lane, valley.ford)
  var same_game = copy game
  expect prices_over(edit same_game, spot_of(tillys_bakery), 6) == "8 7 6 5 4 3"
  expect prices_over(edit game, spot_of(pims_bakery), 7) == "9 10 9 8 7 6 closed"
  expect game.town.day == 9
}
