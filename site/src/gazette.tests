import random
import ./catchment
import ./game { Game }
import ./price_log { Point }
import ./random_play
import ./valley

fn headlines(game: Game) -> List<Text> {
  game.gazette.stories.reversed().map(story => "{story.day}: {story.text}")
}

test "the gazette tells the story of the first footbridge" {
  var game = Game(:banks)
  game.build(:lane, valley.ford)
  for _ in 0..20 { game.advance() }
  game.build(:clear, valley.ford)
  game.advance()
  expect headlines(game) == [
    "1: Pim sets up as a baker, asking 10 coins.",
    "2: Tilly sets up as another baker, asking 9 coins.",
    "3: Price war! Pim and Tilly both cut the price of bread.",
    "8: The town sustains a baker! 2 settlers arrive.",
    "9: Pim the baker can't pay the rent, and closes. Tilly has a monopoly.",
    "10: Bram sets up as a barber, asking 9 coins.",
    "17: The town sustains a barber! 6 settlers arrive.",
    "23: No barber covered the rent, so the week starts again.",
  ]
}

test "two cuts on opposite banks aren't a war" {
  var game = Game(:banks)

  // With no customers left, both bakers cut their prices.
  game.build(:clear, valley.ford - 1)
  game.build(:clear, valley.ford + 1)
  game.advance()
  expect game.town.shops.values().map(shop => Int(shop.price)) == [9, 8]
  expect game.gazette.stories.all(story => story.topic == :opened)
}

// The story of a move, the price tag and the chart all give the price that the shop now asks.
fn expect_one_price(game: Game, story: Story) {
  [spot] = game.town.shops.keys().filter(spot => game.town.shops[spot].moved_on == story.day)
    else panic("one shop moves in a day")
  shop = game.town.shops[spot]
  expect story.text.ends_with(
    ", asking {shop.price} {if shop.price == 1 { "coin" } else { "coins" }}."
  )

  tags = catchment.all_of(game.town.land, Walks(game.town.land), game.town.shops, shop.trade)
  expect tags.first_where(tag => tag.spot == spot)?.shop.price == shop.price
  line = game.prices.lines_of(shop.trade).first_where(one => one.shop.opened_on == shop.opened_on)
  expect line?.points.last() == Point { day: story.day, price: shop.price }
}

// On random towns, since it takes a rare day for a move to fall together with a closing.
test "each opening, closing, move and sale is told once, as what it is" (seed: u64) {
  set_time_limit(120s)
  var rng = random.new(seed), game = random_play.cramped(edit rng)
  for _ in 0..60 {
    random_play.grow(edit game, edit rng)
    before = copy game.town
    leaving = before.next_departure(Walks(before.land))
    game.advance()

    var expected = List<(Text, Trade)>()
    for spot, shop in before.shops {
      match game.town.storefront_of(shop.opened_on) {
        none => expected.push((if leaving?.from == spot { "sold" } else { "closed" }, shop.trade))
        some(now) => if now != spot { expected.push(("moved", shop.trade)) }
      }
    }

    if game.town.storefront_of(game.town.day) is some(spot) {
      expected.push(("opened", game.town.shops[spot].trade))
    }

    told = game.gazette.stories.filter(
      story => story.day == game.town.day and story.topic is :opened | :closed | :moved | :sold
    )
    expect told.size == expected.size
    expect told.all(story => expected.has((story.topic.name, story.trade)))

    for story in told {
      rivals = game.town.spots_of(story.trade).map(spot => game.town.shops[spot].opened_on)
      has_monopoly = story.topic == :closed and rivals is [date] and date < game.town.day
      expect story.text.ends_with("has a monopoly.") == has_monopoly
      if story.topic == :moved { expect_one_price(game, story) }
    }
  }
}
