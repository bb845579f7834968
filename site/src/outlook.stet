// How each trade stands today, and what it's waiting for.
import ./departure { Departure, Midday }
import ./game { Game }
import ./grid { Spot }
import ./market
import ./progress
import ./shopkeeper { Plan }
import ./town { Town }
import ./trade { Trade }
import ./walks { Walks }

// In the first three cases the trade has a shop. In the next four it has none, and the Plan is the
// best that one could do. The Departure is what a bid would bring about, as things stand.
pub type Outlook =
  | sustained
  | proving(days: Int)
  | struggling(takings: Int)
  | about_to_open(Plan)
  | buying_out(plan: Plan, leaving: Departure, days_left: Int)
  | needs_storefront(Plan)
  | needs_customers(Plan)
  | no_prospects

pub fn of(game: Game, walks: Walks, trade: Trade) -> Outlook {
  shops = game.town.shops
  best = game.town.spots_of(trade).map(spot => market.takings(walks, shops, spot)).max()
  takings = best else return unopened(game.town, walks, trade)
  if takings < trade.rent { return :struggling(takings) }
  if game.progress.is_sustained(trade) { :sustained } else { :proving(game.progress.streak(trade)) }
}

fn unopened(town: Town, walks: Walks, trade: Trade) -> Outlook {
  if best_among(town, walks, trade, left_for(town, walks, trade)) is some(plan)
      and plan.covers_rent() {
    return :about_to_open(plan)
  }

  match best_among(town, walks, trade, town.land.spots_with(:storefront)) {
    some(plan) if plan.covers_rent() => shut_out(town, walks, plan)
    some(plan) if plan.customers > 0 => :needs_customers(plan)
    else => :no_prospects
  }
}

fn shut_out(town: Town, walks: Walks, plan: Plan) -> Outlook {
  // No price turn is foreseen.
  leaving =
    Midday.as_things_stand(town, walks).buyout(plan.trade) else return :needs_storefront(plan)
  :buying_out(plan, leaving, max(departure.days_to_bid - town.days_waited(plan.trade), 1))
}

// The empty storefronts that are left once each rarer trade that the town lacks has had its pick.
fn left_for(town: Town, walks: Walks, trade: Trade) -> List<Spot> {
  var left = town.vacancies()
  for rarer in reverse Trade.all[Int(trade) + 1..] {
    if town.spots_of(rarer).is_empty()
        and best_among(town, walks, rarer, left) is some(plan)
        and plan.covers_rent() {
      left.retain(spot => spot != plan.spot)
    }
  }

  left
}

fn best_among(town: Town, walks: Walks, trade: Trade, storefronts: [Spot]) -> Plan? {
  storefronts
    .map(spot => shopkeeper.best_plan(walks, town.shops, spot, trade, town.day + 1))
    .max_by(plan => plan.takings())
}

pub fn Outlook.plan(self) -> Plan? {
  match self {
    :about_to_open(plan)
      | :buying_out(plan, _, _)
      | :needs_storefront(plan)
      | :needs_customers(plan) => plan
    else => none
  }
}

pub fn Outlook.summary(self) -> Text {
  match self {
    :sustained => "Sustained"
    :proving(days) => "Paid {days} of {progress.days_to_sustain} days"
    :struggling(_) => "Behind on rent"
    :about_to_open(_) => "Opening soon"
    :buying_out(_, _, days_left) => "Buyout in {days_left.with_noun("day", "days")}"
    :needs_storefront(_) => "No storefront"
    :needs_customers(plan) => "{plan.takings()} of {plan.trade.rent} rent"
    :no_prospects => "No customers"
  }
}

// How far the trade has come toward its next step, which is either the rent or the week.
pub fn Outlook.percent(self, trade: Trade) -> Int {
  match self {
    :sustained | :about_to_open(_) | :buying_out(_, _, _) | :needs_storefront(_) => 100
    :proving(days) => days * 100 / progress.days_to_sustain
    :struggling(takings) => takings * 100 / trade.rent
    :needs_customers(plan) => plan.takings() * 100 / trade.rent
    :no_prospects => 0
  }
}
