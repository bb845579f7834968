// What the player is looking at.
import ./catchment
import ./grid { Spot }
import ./market { Shops }
import ./outlook
import ./session
import ./trade { Trade }

// The trade whose catchments are shown.
pub var trade = Trade.baker
var clicked: Spot? = none

// The building that's being inspected, for as long as it stands.
pub live building = if @clicked is some(spot) and session.land.at(spot).is_building() {
  @clicked
} else {
  none
}

// If that trade has no shop, the map shows the best one that it could have.
pub live imagined = outlook.of(session.game, session.walks, @trade).plan()
pub live catchments = catchment.all_of(session.land, session.walks, shops_shown(), @trade)

fn shops_shown() -> Shops {
  plan = @imagined else return session.town.shops
  var only = Shops()
  only[plan.spot] = plan.shop(session.town.shops, session.town.day + 1)
  only
}

pub fn show_trade(chosen: Trade) { @trade = chosen }

// Clicking a shop also shows its trade's catchments.
pub fn inspect(spot: Spot) {
  @clicked = if session.land.at(spot).is_building() { spot } else { none }
  if session.town.shops.get(spot) is some(shop) { @trade = shop.trade }
}

pub fn close() { @clicked = none }

pub fn reset() {
  @trade = :baker
  @clicked = none
}
