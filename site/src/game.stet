// One game: a town in a valley, and how far it has come.
import json { Json }
import ./gazette { Gazette }
import ./grid { Spot }
import ./land { Tile, Work }
import ./market
import ./price_log { PriceLog }
import ./progress { Progress }
import ./town { Town }
import ./valley { Valley }
import ./walks { Walks }

pub type Game {
  pub readonly valley: Valley,
  pub readonly town: Town,
  pub readonly progress: Progress,
  pub readonly prices: PriceLog,
  pub readonly gazette: Gazette,
}

pub Game is Json

pub type Refusal = wrong_ground(Tile) | no_settlers | no_timber

// The first two days are played already, so that there's a shop to look at.
pub fn Game.new(valley: Valley) -> Game {
  var game = Game {
    valley,
    town: Town(valley.land()),
    progress: Progress(),
    prices: PriceLog(),
    gazette: Gazette(),
  }

  game.advance()
  game.advance()
  game
}

// This and `bridges_left` are none where there's no limit.
pub fn Game.settlers_waiting(self) -> Int? {
  if @valley.has_limits() { @progress.cottage_limit() - @town.land.count(:cottage) } else { none }
}

pub fn Game.bridges_left(self) -> Int? {
  if @valley.has_limits() { @valley.bridges - @town.land.count(:bridge) } else { none }
}

pub fn Game.refusal(self, work: Work, spot: Spot) -> Refusal? {
  ground = @town.land.at(spot)
  match land.outcome(work, ground) {
    none => :wrong_ground(ground)
    some(:cottage) if @settlers_waiting() is some(left) and left <= 0 => :no_settlers
    some(:bridge) if @bridges_left() is some(left) and left <= 0 => :no_timber
    else => none
  }
}

// Does nothing if the work is refused.
pub fn Game.build(edit self, work: Work, spot: Spot) {
  if @refusal(work, spot) is none { @town.build(work, spot) }
}

pub fn Game.advance(edit self) {
  walks = Walks(@town.land)
  solvent = @town.shops.keys().filter(spot => market.covers_rent(walks, @town.shops, spot))
  paying = solvent.map(spot => @town.shops[spot].trade)
  (town_before, progress_before) = (copy @town, copy @progress)

  @town.advance()
  @progress.record(paying, @town.day)
  @prices.record(@town)
  @gazette.report_shops(town_before, @town, walks)
  @gazette.report_progress(progress_before, @progress, @town.day, @valley.has_limits())
}
