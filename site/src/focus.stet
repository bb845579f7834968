// What the player is looking at.
import ./catchment
import ./grid { Spot }
import ./market { Shops }
import ./outlook
import ./session
import ./trade { Trade }
import ./valley { Valley }

// The trade whose catchments are shown.
pub var trade = Trade.baker
var clicked: Spot? = none

// The shop that was last seen there, by its valley and the day on which it opened.
var followed: (Valley, Int)? = none

// The building that's being inspected, for as long as it stands. The details go with a shop that
// moves, and stay with the storefront when a shop ends.
pub live building = if @followed is some((valley, day))
    and valley == session.game.valley
    and session.town.storefront_of(day) is some(spot) {
  some(spot)
} else if @clicked is some(spot) and session.land.at(spot).is_building() {
  @clicked
} else {
  none
}

task keep_up {
  restart on session.town

  if @building is some(spot) { look_at(spot) } else { @followed = none }
}

fn look_at(spot: Spot) {
  @clicked = spot
  @followed = session.town.shops.get(spot).map(shop => (session.game.valley, shop.opened_on))
}

// If that trade has no shop, the map shows the best one that it could have.
pub live imagined = outlook.of(session.game, session.walks, @trade).plan()
pub live catchments = catchment.all_of(session.land, session.walks, shops_shown(), @trade)

fn shops_shown() -> Shops {
  plan = @imagined else return session.town.shops
  var only = Shops()
  only[plan.spot] = plan.shop(session.town.shops, session.town.day + 1)
  only
}

pub fn show_trade(chosen: Trade) { @trade = chosen }

// Clicking a shop also shows its trade's catchments.
pub fn inspect(spot: Spot) {
  if session.land.at(spot).is_building() { look_at(spot) } else { close() }
  if session.town.shops.get(spot) is some(shop) { @trade = shop.trade }
}

pub fn close() {
  @clicked = none
  @followed = none
}

pub fn reset() {
  @trade = :baker
  close()
}
