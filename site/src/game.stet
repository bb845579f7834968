// One game: a town in a valley, and how far it has come.
import json { Json }
import ./gazette { Gazette }
import ./grid { Spot }
import ./land { Tile, Work }
import ./market { Shops }
import ./price_log { PriceLog }
import ./progress { Progress }
import ./town { Town }
import ./trade { Trade }
import ./valley { Valley }
import ./walks { Walks }

pub type Game {
  pub readonly valley: Valley,
  pub readonly town: Town,
  pub readonly progress: Progress,
  pub readonly prices: PriceLog,
  pub readonly gazette: Gazette,
}
  // Only the meadow may have more cottages than settlers, or more bridges than timber.
  claim @valley == :meadow or @town.land.count(:cottage) <= @progress.cottage_limit()
  claim @valley == :meadow or @town.land.count(:bridge) <= @valley.bridges

pub Game is Json

pub type Refusal = wrong_ground(Tile) | no_settlers | no_timber

// The first two days are played already, so that there's a shop to look at.
pub fn Game.new(valley: Valley) -> Game {
  claim result.valley == valley and result.town.land == valley.land()

  var game = Game {
    valley,
    town: Town(valley.land()),
    progress: Progress(),
    prices: PriceLog(),
    gazette: Gazette(),
  }

  game.advance()
  game.advance()
  game
}

// This and `bridges_left` are none where there's no limit.
pub fn Game.settlers_waiting(self) -> Int? {
  if @valley.has_limits() { @progress.cottage_limit() - @town.land.count(:cottage) } else { none }
}

pub fn Game.bridges_left(self) -> Int? {
  if @valley.has_limits() { @valley.bridges - @town.land.count(:bridge) } else { none }
}

pub fn Game.refusal(self, work: Work, spot: Spot) -> Refusal? {
  claim (result is none) == @allows(work, spot)

  ground = @town.land.at(spot)
  match land.outcome(work, ground) {
    none => :wrong_ground(ground)
    some(:cottage) if @settlers_waiting() is some(left) and left <= 0 => :no_settlers
    some(:bridge) if @bridges_left() is some(left) and left <= 0 => :no_timber
    else => none
  }
}

// Work is allowed if the ground suits it, and there's a settler or timber if it needs one.
spec fn Game.allows(self, work: Work, spot: Spot) -> Bool {
  tiles = @town.land.tiles
  built = land.outcome(work, tiles[spot]) else return false
  @valley == :meadow or match built {
    :cottage => tiles.count(tile => tile == :cottage) < @progress.cottage_limit()
    :bridge => tiles.count(tile => tile == :bridge) < @valley.bridges
    else => true
  }
}

// Does nothing if the work is refused.
pub fn Game.build(edit self, work: Work, spot: Spot) {
  claim identical(
    @town,
    if old @allows(work, spot) { old @town.after_work(work, spot) } else { old @town },
  )
  claim @valley == old @valley and identical(@progress, old @progress)
  claim identical(@prices, old @prices) and identical(@gazette, old @gazette)

  if @refusal(work, spot) is none { @town.build(work, spot) }
}

pub fn Game.advance(edit self) {
  // The town passes just one day, so all that's proved of that holds here.
  claim identical(@town, old @town.after_a_day()) and @valley == old @valley
  claim @town.day == old @town.day + 1 and @town.land == old @town.land

  // A trade's week counts the day only if one of its shops covered the rent, and otherwise starts
  // again.
  claim every trade: Trade {
    has_paid = any spot, shop in old @town.shops {
      shop.trade == trade and market.covers_rent(Walks(old @town.land), old @town.shops, spot)
    }

    @progress.streak(trade)
      == if has_paid {
        min(old @progress.streak(trade) + 1, progress.days_to_sustain)
      } else {
        0
      }
  }

  claim @progress.follows(old @progress, @town.day)

  walks = Walks(@town.land)
  paying = paying_trades(walks, @town.shops)
  (town_before, progress_before) = (copy @town, copy @progress)

  leaving = @town.advance()
  @progress.record(paying, @town.day)
  @prices.record(@town)
  @gazette.report_shops(town_before, @town, leaving, walks)
  @gazette.report_progress(progress_before, @progress, @town.day, @valley.has_limits())
}

fn paying_trades(walks: Walks, shops: Shops) -> List<Trade> {
  claim every trade: Trade {
    result.has(trade) == any spot, shop in shops {
      shop.trade == trade and market.covers_rent(walks, shops, spot)
    }
  }

  var paying = List<Trade>()
  for spot, shop in shops {
    if market.covers_rent(walks, shops, spot) { paying.push(shop.trade) }
  }

  paying
}
