import ./blueprints { build_all, run_until, street }
import ./game { Game }
import ./squares { Square, pims_bakery, spot_at, spot_of, yaras_bakery }
import ./valley

// Each shop, oldest first, with its square, its price and its takings.
fn shops(game: Game) -> List<Text> {
  walks = Walks(game.town.land)
  game.town.shops.map((spot, shop) => {
    takings = market.takings(walks, game.town.shops, spot)
    "{shop.trade.name} ({grid.column(spot) + 1}, {grid.row(spot) + 1}) at {shop.price} takes {takings}"
  })
}

fn shops_on(edit game: Game, day: Int) -> List<Text> {
  run_until(edit game, day)
  shops(game)
}

fn news(game: Game) -> List<Text> {
  game.gazette.stories.reversed()
    .filter(story => story.day == game.town.day)
    .map(story => story.text)
}

// The street on day 12, with these cottages too since day 2.
fn street_with(cottages: [Square]) -> Game {
  var game = street(2)
  build_all(edit game, :cottage, cottages)
  run_until(edit game, 12)
  game
}

test "a baker arrives at the price that suits the new corner, and is the same baker" {
  var game = blueprints.street_with_a_better_corner()
  baker = copy game.town.shops[spot_of(yaras_bakery)]
  expect shops(game) == ["baker (1, 6) at 9 takes 45"] and baker.opened_on == 3

  expect shops_on(edit game, 13) == ["baker (5, 7) at 8 takes 56"]
  expect game.town.shops[spot_at(5, 7)] == Shop { ..baker, price: 8, moved_on: 13 }
  expect game.town.vacancies() == [spot_of(yaras_bakery)] and game.progress.is_sustained(:baker)
  expect news(game) == ["Yara the baker moves to a better corner, asking 8 coins."]

  expect shops_on(edit game, 14) == ["baker (5, 7) at 8 takes 56"]
}

test "a baker moves for just a fifth more" {
  var game = blueprints.street_with_a_better_corner()
  game.build(:clear, spot_at(10, 5))
  expect shops(game) == ["baker (1, 6) at 9 takes 45"]
  expect shops_on(edit game, 13) == ["baker (5, 7) at 9 takes 54"]
}

test "of two corners the left one is taken, and a rival has to wait a day for the other" {
  var game = blueprints.street_with_a_better_corner()
  game.build(:storefront, spot_at(7, 7))
  expect shops_on(edit game, 13) == ["baker (5, 7) at 8 takes 56"]
  expect shops_on(edit game, 14)[1].starts_with("baker (7, 7) at 5 ")
}

test "of two corners the upper one is taken, though it's further right" {
  var game = blueprints.street_with_a_better_corner()
  game.build(:storefront, spot_at(7, 5))
  expect shops_on(edit game, 13) == ["baker (7, 5) at 8 takes 56"]
}

test "a baker takes a corner that's only better at a coin less" {
  var game = street_with([(9, 7)])
  game.build(:storefront, spot_at(4, 7))
  expect shops(game) == ["baker (1, 6) at 9 takes 45"]
  expect shops_on(edit game, 13) == ["baker (4, 7) at 8 takes 56"]
}

test "a baker asks a coin more where that takes most" {
  var game = street_with([(7, 7)])
  game.build(:storefront, spot_at(6, 7))
  expect shops(game) == ["baker (1, 6) at 8 takes 48"]
  expect shops_on(edit game, 13) == ["baker (6, 7) at 9 takes 72"]
}

test "a baker keeps the present price if a coin less would only take as much" {
  var game = street_with([(2, 7), (8, 5)])
  game.build(:storefront, spot_at(5, 7))
  expect shops(game) == ["baker (1, 6) at 9 takes 54"]
  expect shops_on(edit game, 13) == ["baker (5, 7) at 9 takes 72"]
}

test "if a coin less and a coin more take the same, the baker asks less" {
  var game = blueprints.street_with_a_waiting_barber()

  // In this hamlet four homes would pay 10, and five would pay 8.
  game.build(:storefront, spot_at(1, 10))
  for column in 2..=7 { game.build(:lane, spot_at(column, 10)) }
  for column in [2, 3, 4, 5, 7] { game.build(:cottage, spot_at(column, 9)) }
  expect shops_on(edit game, 31) == ["baker (1, 10) at 8 takes 40"]
}

test "a baker who has just come down a coin doesn't come down another by moving" {
  var game = blueprints.street_with_a_falling_price()
  expect shops(game) == ["baker (1, 6) at 9 takes 45"]
  expect shops_on(edit game, 13) == ["baker (5, 7) at 8 takes 64"]

  // The second coin comes a day later, when a rival also takes the old storefront.
  expect shops_on(edit game, 14) == ["baker (5, 7) at 7 takes 0", "baker (1, 6) at 3 takes 30"]
}

test "a baker who has just gone up a coin doesn't go up another by moving" {
  var game = street_with([(7, 7)])
  build_all(edit game, :clear, [(7, 7), (6, 5), (9, 5), (10, 5)])
  game.build(:cottage, spot_at(8, 5))
  game.build(:storefront, spot_at(5, 7))
  expect shops(game) == ["baker (1, 6) at 8 takes 32"]
  expect shops_on(edit game, 13) == ["baker (5, 7) at 9 takes 45"]
  expect shops_on(edit game, 14)[0].starts_with("baker (5, 7) at 10 ")
}

test "a baker who has just come down a coin may go back up by moving" {
  var game = street(12)
  game.build(:cottage, spot_at(7, 7))
  var staying = copy game
  expect shops_on(edit staying, 13) == ["baker (1, 6) at 8 takes 48"]

  game.build(:storefront, spot_at(6, 7))
  expect shops_on(edit game, 13) == ["baker (6, 7) at 9 takes 72"]
}

test "a baker who opened nine days ago doesn't move" {
  var game = street(11)
  game.build(:storefront, spot_at(5, 7))
  expect shops_on(edit game, 12) == ["baker (1, 6) at 9 takes 9", "baker (5, 7) at 7 takes 42"]
}

test "a baker doesn't move for less than a fifth more" {
  var game = street_with([(2, 7)])
  expect shops(game) == ["baker (1, 6) at 9 takes 54"]
  game.build(:storefront, spot_at(5, 7))

  // A rival opens at the price that takes most. At 9 it would have four homes, and take only 36.
  expect shops_on(edit game, 13) == ["baker (1, 6) at 9 takes 18", "baker (5, 7) at 7 takes 42"]
}

test "a trade that the town lacks opens before a shop can move there" {
  var game = street(12)
  build_all(edit game, :cottage, [(2, 7), (3, 7), (4, 7), (5, 7)])
  game.build(:storefront, spot_at(6, 7))
  walks = Walks(game.town.land)
  corner = Midday.as_things_stand(game.town, walks).best_corner(spot_of(yaras_bakery))
  expect corner?.takings() == 99
  expect shops_on(edit game, 13) == ["baker (1, 6) at 9 takes 81", "barber (6, 7) at 10 takes 110"]
}

test "the only baker refuses a bid while there's no corner that would pay" {
  var game = blueprints.street_with_a_waiting_barber()
  expect shops(game) == ["baker (1, 6) at 9 takes 81"] and game.town.days_waited(:barber) == 10
  game.build(:storefront, spot_at(11, 7))
  expect shops_on(edit game, 31)[0].starts_with("baker (1, 6) at 9 ")
}

test "a baker who's outbid moves even for less, and the barber opens the day after" {
  var game = blueprints.street_with_a_waiting_barber()
  game.build(:storefront, spot_at(9, 7))
  expect shops_on(edit game, 31) == ["baker (9, 7) at 8 takes 56"]
  expect news(game)
    == ["Yara the baker is bought out by a barber, and moves to another corner, asking 8 coins."]
  expect shops_on(edit game, 32)[1] == "barber (1, 6) at 10 takes 90"
  expect game.town.days_waited(:barber) == 0
}

test "a baker who's outbid moves to a corner that only pays at a coin less" {
  var game = blueprints.street_with_a_waiting_barber()
  game.build(:storefront, spot_at(10, 7))
  expect shops_on(edit game, 31) == ["baker (10, 7) at 8 takes 40"]
  expect shops_on(edit game, 32) == ["baker (10, 7) at 7 takes 49", "barber (1, 6) at 10 takes 90"]
}

test "a baker who can be spared sells up on the barber's tenth day, however well he's doing" {
  var game = blueprints.crowded_west_bank()
  expect shops_on(edit game, 11) == ["baker (9, 6) at 10 takes 100", "baker (11, 6) at 9 takes 36"]
  expect shops_on(edit game, 12) == ["baker (11, 6) at 9 takes 36"]
  expect news(game) == ["Pim the baker is bought out by a barber, and sells up."]
  expect shops_on(edit game, 13)[1] == "barber (9, 6) at 11 takes 110"

  run_until(edit game, 20)
  expect game.progress.is_sustained(:baker)
  expect game.gazette.stories.all(story => story.topic is not :faltered | :closed)
}

test "one day without enough customers starts the count again" {
  var game = blueprints.crowded_west_bank()
  run_until(edit game, 8)
  build_all(edit game, :clear, [(8, 8), (9, 4)])
  game.advance()
  build_all(edit game, :cottage, [(8, 8), (9, 4)])
  expect shops_on(edit game, 18).size == 2 and shops_on(edit game, 19).size == 1
  expect shops_on(edit game, 20)[1].starts_with("barber (9, 6)")
}

test "a trade's opening starts its count again, even if its shop is cleared that day" {
  var game = blueprints.crowded_west_bank()
  run_until(edit game, 13)
  game.build(:clear, spot_of(pims_bakery))
  expect game.town.days_waited(:barber) == 0
}

test "the ford's price war ends before the barber can bid, whenever it's bridged" {
  (bridged, closed) = each((2, 9), (30, 37))
  var game = Game(:banks)
  run_until(edit game, bridged)
  game.build(:lane, valley.ford)
  run_until(edit game, closed)
  expect news(game) == ["Pim the baker can't pay the rent, and closes. Tilly has a monopoly."]
  expect shops_on(edit game, closed + 1)[1].starts_with("barber (9, 6)")
}
