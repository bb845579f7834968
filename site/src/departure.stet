// When a shop leaves its storefront while it's still in business. As in shopkeeper.stet, this only
// decides, and town.stet carries it out. The claims' terms are defined in specs/departure.stet.
import ./grid { Spot }
import ./market { Shop, Shops }
import ./shopkeeper { Plan }
import ./town { Town }
import ./trade { Price, Trade }
import ./walks { Walks }

part specs/departure, proofs/departure

// A shop doesn't move for gain until this long after it opened or last moved.
pub const days_to_settle = 10

// A trade bids from this day of its wait on, so the count need go no further.
pub const days_to_bid = 10
pub type Wait = Int where 0 <= it <= days_to_bid

// How many days in a row each trade has waited. One that isn't listed hasn't.
pub type Waits = Map<Trade, Wait>

// `to` is the shop's best corner, with the price that it will ask there.
pub type Kind =
  | moves_for_gain(to: Plan)
  | moves_for_bidder(to: Plan, bidder: Trade)
  | sells_up(bidder: Trade)

pub data Departure { from: Spot, kind: Kind }

pub fn Departure.to(self) -> Plan? {
  match @kind {
    :moves_for_gain(to) | :moves_for_bidder(to, _) => to
    :sells_up(_) => none
  }
}

// The middle of a day, when the shops have had their price turns and its one event is still to
// come. `yesterday` is the town before that day began, with the prices that were asked then.
pub type Midday {
  pub readonly yesterday: read Town,
  pub readonly walks: read Walks,
  pub readonly shops: Shops,
  pub readonly storefronts: List<Spot>,
  pub readonly vacancies: List<Spot>,
  pub readonly day: Int,
}
  claim market.is_oldest_first(@shops)
  claim is_a_turn_on(@shops, @yesterday.shops)
  claim every spot in @vacancies { not @shops.has(spot) }

// The vacancies are yesterday's, so that a storefront stands empty for a day between two shops.
pub fn Midday.new(yesterday: Town, walks: Walks, take shops: Shops) -> Midday {
  proved require market.is_oldest_first(shops) and is_a_turn_on(shops, yesterday.shops)
  claim identical(result.yesterday, yesterday) and identical(result.walks, walks)
  claim identical(result.shops, shops)
  claim result.storefronts == yesterday.land.spots_with(:storefront)
  claim result.vacancies == yesterday.vacancies() and result.day == yesterday.day + 1

  storefronts = yesterday.land.spots_with(:storefront)
  vacancies = storefronts.filter(spot => not yesterday.shops.has(spot))
  Midday { yesterday, walks, shops, storefronts, vacancies, day: yesterday.day + 1 }
}

// The next day's, if no shop were to close or change its price.
pub fn Midday.as_things_stand(town: Town, walks: Walks) -> Midday {
  Midday(town, walks, town.shops)
}

// Who leaves today, if anyone does.
pub fn Midday.departure(self) -> Departure? {
  claim @is_due(result)
  claim if result is some(leaving) { @is_sound(leaving) }

  if Trade.all.any(trade => would_be_first(@walks, @shops, @vacancies, trade, @day)) { return none }

  for trade in reverse Trade.all {
    if @is_bidding(trade) and @buyout(trade) is some(leaving) { return leaving }
  }

  @move_for_gain()
}

// It has waited long enough, and no storefront without a shop would do, even one left today.
fn Midday.is_bidding(self, trade: Trade) -> Bool {
  claim result == @may_bid(trade)

  if @yesterday.days_waited(trade) + 1 < days_to_bid or not lacks(@shops, trade) { return false }
  shopless = @storefronts.filter(spot => not @shops.has(spot))
  not would_be_first(@walks, @shops, shopless, trade, @day)
}

// The shop that would give way if this trade were to bid.
pub fn Midday.buyout(self, bidder: Trade) -> Departure? {
  claim @is_buyout(bidder, result)

  bids = @bids_of(bidder)
  for done, bid in bids {
    invariant every i in 0..done { not @gives_way(bids[i].spot) }

    kind: Kind = match @best_corner(bid.spot) {
      some(corner) => :moves_for_bidder(corner, bidder)
      none if @can_spare(bid.spot) => :sells_up(bidder)
      none => continue
    }

    proof later_bids_are_no_better(self, bidder, bids, done)
    return Departure { from: bid.spot, kind }
  }

  none
}

// What this trade could do in each shop's storefront where it would cover its rent, best first.
fn Midday.bids_of(self, bidder: Trade) -> List<Plan> {
  claim @are_bids(bidder, result)

  @shops.keys()
    .map(spot => shopkeeper.best_plan(@walks, @shops, spot, bidder, @day))
    .filter(plan => plan.covers_rent())
    .sorted_by(plan => rank(plan))
}

// Whether another shop of its trade would cover the rent once this one had gone.
fn Midday.can_spare(self, spot: Spot) -> Bool {
  proved require @shops.has(spot)
  claim result == @is_spare(spot)

  rivals = @rivals_of(spot)
  proof rivals_take_what_was_foreseen(self, spot, rivals)
  rivals.any((other, _) => market.covers_rent(@walks, rivals, other))
}

// The oldest shop that has settled, and would take at least a fifth more at its best corner.
fn Midday.move_for_gain(self) -> Departure? {
  claim @is_move_for_gain(result)

  for spot, shop in @shops {
    if (shop.moved_on else shop.opened_on) > @day - days_to_settle { continue }
    corner = @best_corner(spot) else continue
    if corner.takings() * 5 >= market.takings(@walks, @shops, spot) * 6 {
      return Departure { from: spot, kind: :moves_for_gain(corner) }
    }
  }

  none
}

// Where the shop in `from` would take most, and at what price, if that covers its rent.
fn Midday.best_corner(self, from: Spot) -> Plan? {
  proved require @shops.has(from)
  claim @is_best_corner(from, result)
  claim if result is some(plan) { plan.takings() == @takings_at(from, plan.spot, plan.price) }

  shop = @shops[from]
  rivals = @rivals_of(from)
  budgets = @walks.homes.map(
    home => (home, shopkeeper.budget(@walks, rivals, shop.trade, shop.opened_on, home))
  )

  var best: Plan? = none
  for done, spot in @vacancies {
    invariant @is_best_among(@vacancies[..done], from, best)
    invariant if best is some(plan) { plan.takings() == @takings_at(from, plan.spot, plan.price) }

    // The most that each household would pay here, which is nothing if it can't get here.
    limits = budgets.map(((home, budget)) => budget - (@walks.between(home, spot) else budget))
    proof limits_give_takings(self, from, spot, rivals, budgets, limits)
    plan = priced_for(spot, shop, @yesterday.shops[from].price, limits)
    prove plan.takings() == @takings_at(from, spot, plan.price)
    prove every price: Price {
      if @would_do(from, spot, price) { @is_as_good(from, plan, spot, price) }
    }

    if plan.covers_rent() and (best is not some(other) or rank(plan) < rank(other)) { best = plan }
  }

  best
}

// The best of a shop's present price, a coin less and a coin more, where the earlier wins a tie. It
// may have changed its price on today's turn, and a move mustn't make that a change of two coins.
fn priced_for(spot: Spot, shop: Shop, yesterday: Price, limits: [Int]) -> Plan {
  proved require (shop.price - yesterday).abs() <= 1
  claim result == plan_at(spot, shop.trade, result.price, limits)
  claim (result.price - shop.price).abs() <= 1 and (result.price - yesterday).abs() <= 1
  claim every price: Price {
    takings = price * limits.count(limit => price <= limit)
    wins_tie = result.price == shop.price or (price != shop.price and result.price <= price)
    if (price - shop.price).abs() <= 1 and (price - yesterday).abs() <= 1 {
      takings < result.takings() or (takings == result.takings() and wins_tie)
    }
  }

  var best = plan_at(spot, shop.trade, shop.price, limits)
  for step in [-1, 1] {
    price = Price.of(shop.price + step) else continue
    if (price - yesterday).abs() > 1 { continue }
    plan = plan_at(spot, shop.trade, price, limits)
    if plan.takings() > best.takings() { best = plan }
  }

  best
}

fn plan_at(spot: Spot, trade: Trade, price: Price, limits: [Int]) -> Plan {
  Plan { spot, trade, price, customers: limits.count(limit => price <= limit) }
}

// The highest takings come first. Squares are numbered row by row, so a tie goes to the upper, and
// then to the left.
fn rank(plan: Plan) -> (Int, Int) { (-plan.takings(), plan.spot) }

fn Midday.rivals_of(self, spot: Spot) -> Shops {
  claim @are_rivals_of(spot, result)

  @shops.filter((other, rival) => other != spot and rival.trade == @shops[spot].trade)
}

// The counts once today is added. They go by the shops at the day's end, so a trade that has just
// opened starts again.
pub fn Midday.waits_after(self, evening: Shops) -> Waits {
  claim every trade: Trade { (result.get(trade) else 0) == @wait_after(evening, trade) }

  var counted = Waits()
  for done, trade in Trade.all {
    invariant every other: Trade {
      (counted.get(other) else 0) == if Int(other) < done { @wait_after(evening, other) } else { 0 }
    }

    if would_be_first(@walks, evening, @storefronts, trade, @day) {
      counted[trade] = min(@yesterday.days_waited(trade) + 1, days_to_bid)
    }
  }

  counted
}

// Whether the town lacks this trade, and it could cover its rent in one of these storefronts.
fn would_be_first(walks: Walks, shops: Shops, storefronts: [Spot], trade: Trade, day: Int) -> Bool {
  claim result == is_wanted(walks, shops, storefronts, trade, day)

  lacks(shops, trade)
    and storefronts.any(spot => shopkeeper.best_plan(walks, shops, spot, trade, day).covers_rent())
}

fn lacks(shops: Shops, trade: Trade) -> Bool { shops.all((_, shop) => shop.trade != trade) }
