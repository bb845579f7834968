import ./blueprints { build_all, run_until, square, street }
import ./game { Game }

// Each shop, oldest first, with its square, its price and its takings.
fn shops(game: Game) -> List<Text> {
  walks = Walks(game.town.land)
  game.town.shops.map((spot, shop) => {
    takings = market.takings(walks, game.town.shops, spot)
    "{shop.trade.name} ({grid.column(spot) + 1}, {grid.row(spot) + 1}) at {shop.price} takes {takings}"
  })
}

fn shops_on(edit game: Game, day: Int) -> List<Text> {
  run_until(edit game, day)
  shops(game)
}

fn news(game: Game) -> List<Text> {
  game.gazette.stories.reversed()
    .filter(story => story.day == game.town.day)
    .map(story => story.text)
}

test "a baker moves for just a fifth more, and is the same baker" {
  var game = blueprints.street_with_a_better_corner()
  baker = copy game.town.shops[square(1, 6)]
  expect shops(game) == ["baker (1, 6) at 9 takes 45"] and baker.opened_on == 3

  expect shops_on(edit game, 13) == ["baker (5, 7) at 9 takes 54"]
  expect game.town.shops[square(5, 7)] == Shop { ..baker, moved_on: 13 }
  expect game.town.vacancies() == [square(1, 6)] and game.progress.is_sustained(:baker)
  expect news(game) == ["Yara the baker moves to a better corner."]

  expect shops_on(edit game, 14) == ["baker (5, 7) at 8 takes 56"]
}

test "of two corners the left one is taken, and a rival has to wait a day for the other" {
  var game = blueprints.street_with_a_better_corner()
  game.build(:storefront, square(7, 7))
  expect shops_on(edit game, 13) == ["baker (5, 7) at 9 takes 54"]
  expect shops_on(edit game, 14)[1].starts_with("baker (7, 7) at 5 ")
}

test "of two corners the upper one is taken, though it's further right" {
  var game = blueprints.street_with_a_better_corner()
  game.build(:storefront, square(7, 5))
  expect shops_on(edit game, 13) == ["baker (7, 5) at 9 takes 54"]
}

test "a baker who opened nine days ago doesn't move" {
  var game = street(11)
  game.build(:storefront, square(5, 7))
  expect shops_on(edit game, 12) == ["baker (1, 6) at 9 takes 9", "baker (5, 7) at 7 takes 42"]
}

test "a baker doesn't move for less than a fifth more" {
  var game = street(2)
  game.build(:cottage, square(2, 7))
  expect shops_on(edit game, 12) == ["baker (1, 6) at 9 takes 54"]
  game.build(:storefront, square(5, 7))

  // A rival opens at the price that takes most. At 9 it would have four homes, and take only 36.
  expect shops_on(edit game, 13) == ["baker (1, 6) at 9 takes 18", "baker (5, 7) at 7 takes 42"]
}

test "a trade that the town lacks opens before a shop can move there" {
  var game = street(12)
  build_all(edit game, :cottage, [(2, 7), (3, 7), (4, 7), (5, 7)])
  game.build(:storefront, square(6, 7))
  corner = best_corner(Walks(game.town.land), game.town.shops, game.town.vacancies(), square(1, 6))
  expect corner?.takings() == 99
  expect shops_on(edit game, 13) == ["baker (1, 6) at 9 takes 81", "barber (6, 7) at 10 takes 110"]
}
