// When a shop leaves its storefront while it's still in business. As in shopkeeper.stet, these are
// only plans, which town.stet carries out.
import ./grid { Spot }
import ./market { Shop, Shops }
import ./shopkeeper { Plan }
import ./trade { Trade }
import ./walks { Walks }

// A shop doesn't move for gain until this long after it opened or last moved.
pub const days_to_settle = 10

pub data Departure { from: Spot, to: Spot }

// Who leaves today, if anyone does. The shops have had their price turns, and `vacancies` are the
// storefronts that were already empty yesterday.
pub fn of_the_day(walks: Walks, shops: Shops, vacancies: [Spot], day: Int) -> Departure? {
  if Trade.all.any(trade => would_be_first(walks, shops, vacancies, trade, day)) { return none }
  move_for_gain(walks, shops, vacancies, day)
}

// Whether the town lacks this trade, and it could cover its rent in one of these storefronts.
fn would_be_first(walks: Walks, shops: Shops, storefronts: [Spot], trade: Trade, day: Int) -> Bool {
  shops.all((_, shop) => shop.trade != trade)
    and storefronts.any(spot => shopkeeper.best_plan(walks, shops, spot, trade, day).covers_rent())
}

// The oldest shop that has settled, and would take at least a fifth more at its best corner.
fn move_for_gain(walks: Walks, shops: Shops, vacancies: [Spot], day: Int) -> Departure? {
  for spot, shop in shops {
    if (shop.moved_on else shop.opened_on) > day - days_to_settle { continue }
    corner = best_corner(walks, shops, vacancies, spot) else continue
    if corner.takings() * 5 >= market.takings(walks, shops, spot) * 6 {
      return Departure { from: spot, to: corner.spot }
    }
  }

  none
}

// Where the shop in `from` would take most at its present price, if that covers its rent.
fn best_corner(walks: Walks, shops: Shops, vacancies: [Spot], from: Spot) -> Plan? {
  shop = shops[from]
  rivals = shops.filter((other, rival) => other != from and rival.trade == shop.trade)
  budgets = walks.homes.map(
    home => (home, shopkeeper.budget(walks, rivals, shop.trade, shop.opened_on, home))
  )

  var best: Plan? = none
  for spot in vacancies {
    customers = budgets.count(
      ((home, budget)) => walks.between(home, spot) is some(walk) and shop.price + walk <= budget
    )
    plan = Plan { spot, trade: shop.trade, price: shop.price, customers }
    if plan.covers_rent() and (best is not some(other) or rank(plan) < rank(other)) { best = plan }
  }

  best
}

// The highest takings come first. Squares are numbered row by row, so a tie goes to the upper, and
// then to the left.
fn rank(plan: Plan) -> (Int, Int) { (-plan.takings(), plan.spot) }
