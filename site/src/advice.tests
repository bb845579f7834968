import random
import ./market { Shops }
import ./squares { pims_bakery, spot_of, tillys_bakery }
import ./valley
import ./land { Work }

fn advice(game: Game) -> Advice { next_step(game, Walks(game.town.land)) }

test "the advice leads from empty land to a first shop" {
  var game = Game(:meadow)
  expect advice(game).title == "Start a village"
  for spot in 40..43 { game.build(:cottage, spot) }
  expect advice(game).title == "Make room for a shop"
  game.build(:storefront, 77)
  game.build(:lane, 59)
  expect advice(game).title == "2 cottages are cut off"
  game.build(:lane, 58)
  game.build(:lane, 60)
  expect advice(game).title == "A baker is on the way"
  game.advance()
  expect advice(game).text
    == "The best storefront would take 39, and the rent is 90. Put more cottages a short walk from it."
  game.build(:clear, 40)
  expect advice(game).text
    == "The shop takes 24 and owes 30. It needs more homes within a short walk."
}

test "the remedy for too few customers depends on whether settlers are to be had" {
  var game = Game(:banks)
  expect advice(game).title == "Build a footbridge"
  game.build(:lane, valley.ford)
  expect advice(game).title == "A barber wants to open"

  for _ in 0..10 { game.advance() }
  expect advice(game).trade == :stickers
  expect advice(game).text.ends_with("You have 5 cottages to place, and the nearer the better.")

  // Two of these are too far out to help a sticker seller.
  for spot in [123, 105, 87] { game.build(:lane, spot) }
  for spot in [101, 104, 133, 88, 86] { game.build(:cottage, spot) }
  expect advice(game).text
    .ends_with("More settlers come when a new trade has paid its rent for a week.")
}

test "a barber isn't called a baker when the first footbridge is cleared away" {
  var game = Game(:banks)
  game.build(:lane, valley.ford)
  for _ in 0..20 { game.advance() }
  game.build(:clear, valley.ford)
  expect advice(game).title == "The barber is behind on rent"
}

test "two bakers with a river between them aren't too many" {
  var game = Game(:banks)
  for home in [95, 96, 97, 112, 131, 102, 103] { game.build(:clear, home) }
  expect advice(game).title == "The bakers are behind on rent"
}

fn most_taken(walks: Walks, shops: Shops, spot: Int) -> Int {
  var tried = copy shops, most = 0
  for price in 1..=25 {
    tried[spot].price = price
    most = max(most, market.takings(walks, tried, spot))
  }

  most
}

// Every kind of advice needs a line here, which says what has to be true of the town.
fn is_so(said: Advice, game: Game) -> Bool {
  (town, walks) = (game.town, Walks(game.town.land))
  spots = town.spots_of(said.trade else Trade.baker)
  is_behind =
    not spots.is_empty() and spots.all(spot => not market.covers_rent(walks, town.shops, spot))
  is_crowded_out = spots.any(spot => {
    var alone = copy town.shops
    alone.retain((other, _) => other == spot)
    most = most_taken(walks, alone, spot)
    most >= alone[spot].trade.rent and most > most_taken(walks, town.shops, spot)
  })

  title = said.title
  if title == "Build a footbridge" { return spots.size == 2 and town.land.count(:bridge) == 0 }
  if title == "Start a village" { return town.land.count(:cottage) == 0 }
  if title == "Make room for a shop" { return town.land.count(:storefront) == 0 }
  if title.ends_with("cut off") { return walks.homes.any(home => walks.is_cut_off(home)) }
  if title.starts_with("Too many") { return is_behind and is_crowded_out }
  if title.ends_with("behind on rent") { return is_behind and not is_crowded_out }
  if title.ends_with("on the way") { return spots.is_empty() and not town.vacancies().is_empty() }
  (title.ends_with("wants to open") or title.starts_with("Attract")) and spots.is_empty()
}

test "what the advice says of a town is so, as it's pulled down and put back" (seed: u64) {
  set_time_limit(120s)
  var rng = random.new(seed), game = Game(:banks)
  homes = game.town.land.spots_with(:cottage)
  for _ in 0..20 {
    (work, spot) = match rng.below(6) {
      0 | 1 => (Work.lane, Int(valley.ford))
      2 => (Work.storefront, Int(spot_of([pims_bakery, tillys_bakery][rng.below(2)])))
      else => (Work.cottage, Int(homes[rng.below(homes.size)]))
    }

    game.build(if game.refusal(work, spot) is none { work } else { :clear }, spot)
    for _ in 0..[0, 0, 1, 8][rng.below(4)] { game.advance() }
    expect is_so(advice(game), game)
  }
}

test "two bakers who split four households between them are too many" {
  var game = Game(:banks)
  game.build(:lane, valley.ford)
  for home in [95, 96, 112, 131, 132, 103, 140] { game.build(:clear, home) }
  expect advice(game).title == "Too many bakers"
}
