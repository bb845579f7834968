import ./valley

fn advice(game: Game) -> Advice { next_step(game, Walks(game.town.land)) }

test "the advice leads from empty land to a first shop" {
  var game = Game(:meadow)
  expect advice(game).title == "Start a village"
  for spot in 40..43 { game.build(:cottage, spot) }
  expect advice(game).title == "Make room for a shop"
  game.build(:storefront, 77)
  game.build(:lane, 59)
  expect advice(game).title == "2 cottages are cut off"
  game.build(:lane, 58)
  game.build(:lane, 60)
  expect advice(game).title == "A baker is on the way"
  game.advance()
  expect advice(game).text
    == "The best storefront would take 39, and the rent is 90. Put more cottages a short walk from it."
  game.build(:clear, 40)
  expect advice(game).text
    == "The shop takes 24 and owes 30. It needs more homes within a short walk."
}

test "the remedy for too few customers depends on whether settlers are to be had" {
  var game = Game(:banks)
  expect advice(game).title == "Build a footbridge"
  game.build(:lane, valley.ford)
  expect advice(game).title == "A barber wants to open"

  for _ in 0..10 { game.advance() }
  expect advice(game).trade == :stickers
  expect advice(game).text.ends_with("You have 5 cottages to place, and the nearer the better.")

  // Two of these are too far out to help a sticker seller.
  for spot in [123, 105, 87] { game.build(:lane, spot) }
  for spot in [101, 104, 133, 88, 86] { game.build(:cottage, spot) }
  expect advice(game).text
    .ends_with("More settlers come when a new trade has paid its rent for a week.")
}

test "a barber isn't called a baker when the first footbridge is cleared away" {
  var game = Game(:banks)
  game.build(:lane, valley.ford)
  for _ in 0..20 { game.advance() }
  game.build(:clear, valley.ford)
  expect advice(game).title == "The barber is behind on rent"
}

test "two bakers with a river between them aren't too many" {
  var game = Game(:banks)
  for home in [95, 96, 97, 112, 131, 102, 103] { game.build(:clear, home) }
  expect advice(game).title == "The bakers are behind on rent"
}
