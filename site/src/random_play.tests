// A player who builds at random, over the whole of the meadow.
import random
import ./game { Game }
import ./grid
import ./land { Work }

// Streets run from edge to edge, with cottages and a few storefronts scattered along them.
pub fn scattered(edit rng: random.Rng) -> Game {
  var game = Game(:meadow)
  rarity = 12 + rng.below(50)
  for spot in 0..grid.size {
    if spot / 18 % 3 == 1 or spot % 18 == 8 {
      game.build(:lane, spot)
    } else if rng.below(rarity) == 0 {
      game.build(:storefront, spot)
    } else if rng.below(3) == 0 {
      game.build(:cottage, spot)
    }
  }

  game
}

pub fn meddle(edit game: Game, edit rng: random.Rng) {
  for _ in 0..3 { game.build(Work.all[rng.below(4)], rng.below(grid.size)) }
}

// Three short streets, where homes keep coming and storefronts are scarce, so that trades bid.
pub fn cramped(edit rng: random.Rng) -> Game {
  var game = Game(:meadow)
  for column in 1..17 { game.build(:lane, 3 * 18 + column) }
  for column in 1..17 { game.build(:lane, 7 * 18 + column) }
  if rng.below(2) == 0 {
    for row in 4..7 { game.build(:lane, row * 18 + 8) }
  }

  for _ in 0..3 + rng.below(4) { game.build(:storefront, roadside(edit rng)) }
  for _ in 0..8 + rng.below(16) { game.build(:cottage, roadside(edit rng)) }
  game
}

// Most days are quiet, since a wait has to last.
pub fn grow(edit game: Game, edit rng: random.Rng) {
  match rng.below(16) {
    0 => for _ in 0..rng.below(20) { game.build(:cottage, roadside(edit rng)) }
    1 => game.build(:storefront, roadside(edit rng))
    2 => game.build(:clear, roadside(edit rng))
    else => {}
  }
}

fn roadside(edit rng: random.Rng) -> Int { (2 + 2 * rng.below(4)) * 18 + 1 + rng.below(16) }
