// When a shop leaves its storefront while it's still in business. As in shopkeeper.stet, these are
// only plans, which town.stet carries out.
import ./grid { Spot }
import ./market { Shop, Shops }
import ./shopkeeper { Plan }
import ./trade { Trade }
import ./walks { Walks }

// A shop doesn't move for gain until this long after it opened or last moved.
pub const days_to_settle = 10

// A trade bids from this day of its wait on, so the count need go no further.
pub const days_to_bid = 10
pub type Wait = Int where 0 <= it <= days_to_bid

// How many days in a row each trade has waited. One that isn't listed hasn't.
pub type Waits = Map<Trade, Wait>

// A shop that sells up has nowhere to go, and one that moves for gain has no bidder.
pub data Departure { from: Spot, to: Spot?, bidder: Trade? }
  where to is not none or bidder is not none

// The counts once today is added. These are the shops at the day's end, so a trade that has just
// opened starts again.
pub fn waits_after(
  walks: Walks,
  shops: Shops,
  storefronts: [Spot],
  waits: Waits,
  day: Int,
) -> Waits {
  var counted = Waits()
  for trade in Trade.all {
    if would_be_first(walks, shops, storefronts, trade, day) {
      counted[trade] = min((waits.get(trade) else 0) + 1, days_to_bid)
    }
  }

  counted
}

// Who leaves today, if anyone does. The shops have had their price turns, `vacancies` are the
// storefronts that can be taken today, and `waits` are yesterday's.
pub fn of_the_day(
  walks: Walks,
  shops: Shops,
  storefronts: [Spot],
  vacancies: [Spot],
  waits: Waits,
  day: Int,
) -> Departure? {
  if Trade.all.any(trade => would_be_first(walks, shops, vacancies, trade, day)) { return none }

  shopless = storefronts.filter(spot => not shops.has(spot))
  for trade in reverse Trade.all {
    if (waits.get(trade) else 0) + 1 >= days_to_bid
        and lacks(shops, trade)
        and not would_be_first(walks, shops, shopless, trade, day)
        and buyout(walks, shops, vacancies, trade, day) is some(found) {
      return found
    }
  }

  move_for_gain(walks, shops, vacancies, day)
}

fn lacks(shops: Shops, trade: Trade) -> Bool { shops.all((_, shop) => shop.trade != trade) }

// Whether the town lacks this trade, and it could cover its rent in one of these storefronts.
fn would_be_first(walks: Walks, shops: Shops, storefronts: [Spot], trade: Trade, day: Int) -> Bool {
  lacks(shops, trade)
    and storefronts.any(spot => shopkeeper.best_plan(walks, shops, spot, trade, day).covers_rent())
}

// The shop that would give way if this trade were to bid.
pub fn buyout(
  walks: Walks,
  shops: Shops,
  vacancies: [Spot],
  bidder: Trade,
  day: Int,
) -> Departure? {
  bids = shops.keys()
    .map(spot => shopkeeper.best_plan(walks, shops, spot, bidder, day))
    .filter(plan => plan.covers_rent())
    .sorted_by(plan => rank(plan))
  for bid in bids {
    to = best_corner(walks, shops, vacancies, bid.spot)?.spot
    if to is not none or can_be_spared(walks, shops, bid.spot) {
      return Departure { from: bid.spot, to, bidder }
    }
  }

  none
}

// Whether another shop of its trade would cover the rent once this one had gone.
fn can_be_spared(walks: Walks, shops: Shops, spot: Spot) -> Bool {
  rivals = rivals_of(shops, spot)
  rivals.any((other, _) => market.covers_rent(walks, rivals, other))
}

fn rivals_of(shops: Shops, spot: Spot) -> Shops {
  shops.filter((other, rival) => other != spot and rival.trade == shops[spot].trade)
}

// The oldest shop that has settled, and would take at least a fifth more at its best corner.
fn move_for_gain(walks: Walks, shops: Shops, vacancies: [Spot], day: Int) -> Departure? {
  for spot, shop in shops {
    if (shop.moved_on else shop.opened_on) > day - days_to_settle { continue }
    corner = best_corner(walks, shops, vacancies, spot) else continue
    if corner.takings() * 5 >= market.takings(walks, shops, spot) * 6 {
      return Departure { from: spot, to: corner.spot, bidder: none }
    }
  }

  none
}

// Where the shop in `from` would take most at its present price, if that covers its rent.
fn best_corner(walks: Walks, shops: Shops, vacancies: [Spot], from: Spot) -> Plan? {
  shop = shops[from]
  rivals = rivals_of(shops, from)
  budgets = walks.homes.map(
    home => (home, shopkeeper.budget(walks, rivals, shop.trade, shop.opened_on, home))
  )

  var best: Plan? = none
  for spot in vacancies {
    customers = budgets.count(
      ((home, budget)) => walks.between(home, spot) is some(walk) and shop.price + walk <= budget
    )
    plan = Plan { spot, trade: shop.trade, price: shop.price, customers }
    if plan.covers_rent() and (best is not some(other) or rank(plan) < rank(other)) { best = plan }
  }

  best
}

// The highest takings come first. Squares are numbered row by row, so a tie goes to the upper, and
// then to the left.
fn rank(plan: Plan) -> (Int, Int) { (-plan.takings(), plan.spot) }
