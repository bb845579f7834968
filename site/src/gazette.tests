import ./game { Game }
import ./valley

fn headlines(game: Game) -> List<Text> {
  game.gazette.stories.reversed().map(story => "{story.day}: {story.text}")
}

test "the gazette tells the story of the first footbridge" {
  var game = Game(:banks)
  game.build(:lane, valley.ford)
  for _ in 0..20 { game.advance() }
  game.build(:clear, valley.ford)
  game.advance()
  expect headlines(game) == [
    "1: Pim sets up as a baker, asking 10 coins.",
    "2: Tilly sets up as another baker, asking 9 coins.",
    "3: Price war! Pim and Tilly both cut the price of bread.",
    "8: The town sustains a baker! 2 settlers arrive.",
    "9: Pim the baker can't pay the rent, and closes. Tilly has a monopoly.",
    "10: Bram sets up as a barber, asking 9 coins.",
    "17: The town sustains a barber! 6 settlers arrive.",
    "23: No barber covered the rent, so the week starts again.",
  ]
}

test "two cuts on opposite banks aren't a war" {
  var game = Game(:banks)

  // With no customers left, both bakers cut their prices.
  game.build(:clear, valley.ford - 1)
  game.build(:clear, valley.ford + 1)
  game.advance()
  expect game.town.shops.values().map(shop => Int(shop.price)) == [9, 8]
  expect game.gazette.stories.all(story => story.topic == :opened)
}
