import ./valley

fn outlook(game: Game, trade: Trade) -> Outlook { of(game, Walks(game.town.land), trade) }

test "a barber goes from too few customers to sustained" {
  var game = Game(:banks)

  // The west bank's seven households are up to four steps away, and the pedlar asks 15.
  expect outlook(game, :barber)
    == :needs_customers(Plan { spot: 98, trade: :barber, price: 11, customers: 7 })

  game.build(:lane, valley.ford)
  expect outlook(game, :barber) is :needs_storefront(_)
  game.build(:storefront, 7 * 18 + 7)
  game.build(:storefront, 7 * 18 + 10)
  expect outlook(game, :barber) is :about_to_open(_)

  game.advance()
  expect outlook(game, :barber) == :proving(0)
  for _ in 0..6 { game.advance() }
  expect outlook(game, :barber) == :proving(6)
  game.advance()
  expect outlook(game, :barber) == :sustained

  game.build(:clear, valley.ford)
  expect outlook(game, :barber) is :struggling(_)
}

test "empty land has no prospects" { expect outlook(Game(:meadow), :baker) == :no_prospects }
