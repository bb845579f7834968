// A player who builds at random, over the whole of the meadow.
import random
import ./game { Game }
import ./grid
import ./land { Work }

// Streets run from edge to edge, with cottages and a few storefronts scattered along them.
pub fn scattered(edit rng: random.Rng) -> Game {
  var game = Game(:meadow)
  rarity = 12 + rng.below(50)
  for spot in 0..grid.size {
    if spot / 18 % 3 == 1 or spot % 18 == 8 {
      game.build(:lane, spot)
    } else if rng.below(rarity) == 0 {
      game.build(:storefront, spot)
    } else if rng.below(3) == 0 {
      game.build(:cottage, spot)
    }
  }

  game
}

pub fn meddle(edit game: Game, edit rng: random.Rng) {
  for _ in 0..3 { game.build(Work.all[rng.below(4)], rng.below(grid.size)) }
}
