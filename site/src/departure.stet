// When a shop leaves its storefront while it's still in business. As in shopkeeper.stet, these are
// only plans, which town.stet carries out.
import ./grid { Spot }
import ./market { Shop, Shops }
import ./shopkeeper { Plan }
import ./trade { Price, Trade }
import ./walks { Walks }

// A shop doesn't move for gain until this long after it opened or last moved.
pub const days_to_settle = 10

// A trade bids from this day of its wait on, so the count need go no further.
pub const days_to_bid = 10
pub type Wait = Int where 0 <= it <= days_to_bid

// How many days in a row each trade has waited. One that isn't listed hasn't.
pub type Waits = Map<Trade, Wait>

// `to` is the shop's best corner, with the price that it will ask there. A shop that sells up has
// none, and one that moves for gain has no bidder.
pub data Departure { from: Spot, to: Plan?, bidder: Trade? }
  where to is not none or bidder is not none

// The counts once today is added. These are the shops at the day's end, so a trade that has just
// opened starts again.
pub fn waits_after(
  walks: Walks,
  shops: Shops,
  storefronts: [Spot],
  waits: Waits,
  day: Int,
) -> Waits {
  claim every trade: Trade {
    (result.get(trade) else 0)
      == if is_wanted(walks, shops, storefronts, trade, day) {
        min((waits.get(trade) else 0) + 1, days_to_bid)
      } else {
        0
      }
  }

  var counted = Waits()
  for done, trade in Trade.all {
    invariant every other: Trade {
      (counted.get(other) else 0)
        == if Int(other) < done and is_wanted(walks, shops, storefronts, other, day) {
          min((waits.get(other) else 0) + 1, days_to_bid)
        } else {
          0
        }
    }

    if would_be_first(walks, shops, storefronts, trade, day) {
      counted[trade] = min((waits.get(trade) else 0) + 1, days_to_bid)
    }
  }

  counted
}

// Who leaves today, if anyone does. The shops have had their price turns, `vacancies` are the
// storefronts that can be taken today, and `waits` are yesterday's. `yesterday` has the shops at
// the prices that they asked before their turns.
pub fn of_the_day(
  walks: Walks,
  shops: Shops,
  yesterday: Shops,
  storefronts: [Spot],
  vacancies: [Spot],
  waits: Waits,
  day: Int,
) -> Departure? {
  proved require market.is_oldest_first(shops)
  proved require every spot in vacancies { not shops.has(spot) }
  proved require is_a_turn_on(shops, yesterday)
  claim is_due(walks, shops, yesterday, storefronts, vacancies, waits, day, result)
  claim if result is some(plan) { is_sound(walks, shops, yesterday, vacancies, plan) }

  if Trade.all.any(trade => would_be_first(walks, shops, vacancies, trade, day)) { return none }

  shopless = storefronts.filter(spot => not shops.has(spot))
  for trade in reverse Trade.all {
    if (waits.get(trade) else 0) + 1 >= days_to_bid
        and lacks(shops, trade)
        and not would_be_first(walks, shops, shopless, trade, day)
        and buyout(walks, shops, yesterday, vacancies, trade, day) is some(found) {
      return found
    }
  }

  move_for_gain(walks, shops, yesterday, vacancies, day)
}

// The shop has somewhere to go that will pay, or else a rival will.
pub spec fn is_sound(
  walks: Walks,
  shops: Shops,
  yesterday: Shops,
  vacancies: [Spot],
  plan: Departure,
) -> Bool {
  shops.has(plan.from)
    and if plan.to is some(corner) {
      would_do(walks, shops, yesterday, vacancies, plan.from, corner.spot, corner.price)
    } else {
      is_spare(walks, shops, plan.from)
    }
}

// A trade that the town lacks opens before anyone leaves, and a buyout comes before a move for
// gain.
pub spec fn is_due(
  walks: Walks,
  shops: Shops,
  yesterday: Shops,
  storefronts: [Spot],
  vacancies: [Spot],
  waits: Waits,
  day: Int,
  leaving: Departure?,
) -> Bool {
  opaque

  if (any trade: Trade { is_wanted(walks, shops, vacancies, trade, day) }) {
    return leaving is none
  }

  rarer_are_refused = every trade: Trade {
    is_rarer = leaving?.bidder is not some(bidder) or trade.rent > bidder.rent
    if is_rarer and may_bid(walks, shops, storefronts, waits, trade, day) {
      is_buyout(walks, shops, yesterday, vacancies, trade, day, none)
    }
  }

  rarer_are_refused
    and if leaving?.bidder is some(bidder) {
      may_bid(walks, shops, storefronts, waits, bidder, day)
        and is_buyout(walks, shops, yesterday, vacancies, bidder, day, leaving)
    } else {
      is_move_for_gain(walks, shops, yesterday, vacancies, day, leaving)
    }
}

// Today would be its tenth day or a later one, and no storefront without a shop would do.
spec fn may_bid(
  walks: Walks,
  shops: Shops,
  storefronts: [Spot],
  waits: Waits,
  trade: Trade,
  day: Int,
) -> Bool {
  (waits.get(trade) else 0) >= days_to_bid - 1
    and (every _, shop in shops { shop.trade != trade })
    and every spot in storefronts {
      shops.has(spot) or not could_pay(walks, shops, spot, trade, day)
    }
}

pub spec fn is_wanted(
  walks: Walks,
  shops: Shops,
  storefronts: [Spot],
  trade: Trade,
  day: Int,
) -> Bool {
  (every _, shop in shops { shop.trade != trade })
    and any spot in storefronts { could_pay(walks, shops, spot, trade, day) }
}

spec fn could_pay(walks: Walks, shops: Shops, spot: Spot, trade: Trade, day: Int) -> Bool {
  any price: Price { shopkeeper.pays_at(walks, shops, spot, trade, day, price) }
}

fn lacks(shops: Shops, trade: Trade) -> Bool { shops.all((_, shop) => shop.trade != trade) }

// Whether the town lacks this trade, and it could cover its rent in one of these storefronts.
fn would_be_first(walks: Walks, shops: Shops, storefronts: [Spot], trade: Trade, day: Int) -> Bool {
  claim result == is_wanted(walks, shops, storefronts, trade, day)

  lacks(shops, trade)
    and storefronts.any(spot => shopkeeper.best_plan(walks, shops, spot, trade, day).covers_rent())
}

// The shop that would give way if this trade were to bid.
pub fn buyout(
  walks: Walks,
  shops: Shops,
  yesterday: Shops,
  vacancies: [Spot],
  bidder: Trade,
  day: Int,
) -> Departure? {
  proved require market.is_oldest_first(shops)
  proved require every spot in vacancies { not shops.has(spot) }
  proved require is_a_turn_on(shops, yesterday)
  claim is_buyout(walks, shops, yesterday, vacancies, bidder, day, result)

  bids = shops.keys()
    .map(spot => shopkeeper.best_plan(walks, shops, spot, bidder, day))
    .filter(plan => plan.covers_rent())
    .sorted_by(plan => rank(plan))
  prove every spot, _ in shops {
    if could_pay(walks, shops, spot, bidder, day) {
      any i in 0..bids.size { bids[i].spot == spot }
    }
  }

  prove every bid in bids {
    bid.customers == market.would_draw(walks, shops, bid.spot, bidder, bid.price, day)
      and shopkeeper.is_best_price(walks, shops, bid.spot, bidder, day, bid.price)
  }

  for done, bid in bids {
    invariant every i in 0..done {
      not gives_way(walks, shops, yesterday, vacancies, bids[i].spot)
    }

    to = best_corner(walks, shops, yesterday, vacancies, bid.spot)
    if to is not none or can_be_spared(walks, shops, bid.spot) {
      prove every i in done..bids.size {
        is_tried_first(walks, shops, bidder, day, bid.spot, bids[i].spot)
      } by {
        ranks_agree(walks, shops, bidder, day, bid, bids[i])
      }

      return Departure { from: bid.spot, to, bidder }
    }
  }

  none
}

// Of the shops that would give way where the bidder could cover its rent, it's the one on the best
// storefront. That one only sells up if it has no corner to go to.
spec fn is_buyout(
  walks: Walks,
  shops: Shops,
  yesterday: Shops,
  vacancies: [Spot],
  bidder: Trade,
  day: Int,
  leaving: Departure?,
) -> Bool {
  none_is_passed_over = every spot, _ in shops {
    if gives_way(walks, shops, yesterday, vacancies, spot)
        and could_pay(walks, shops, spot, bidder, day) {
      leaving is some(plan) and is_tried_first(walks, shops, bidder, day, plan.from, spot)
    }
  }

  plan = leaving else return none_is_passed_over
  none_is_passed_over
    and plan.bidder == bidder
    and shops.has(plan.from)
    and could_pay(walks, shops, plan.from, bidder, day)
    and is_best_corner(walks, shops, yesterday, vacancies, plan.from, plan.to)
    and (plan.to is not none or is_spare(walks, shops, plan.from))
}

spec fn gives_way(
  walks: Walks,
  shops: Shops,
  yesterday: Shops,
  vacancies: [Spot],
  spot: Spot,
) -> Bool {
  is_spare(walks, shops, spot) or not is_best_corner(walks, shops, yesterday, vacancies, spot, none)
}

spec fn is_tried_first(
  walks: Walks,
  shops: Shops,
  bidder: Trade,
  day: Int,
  spot: Spot,
  other: Spot,
) -> Bool {
  opaque

  any best: Price {
    most = best * market.would_draw(walks, shops, spot, bidder, best, day)
    every price: Price {
      takings = price * market.would_draw(walks, shops, other, bidder, price, day)
      takings < most or (takings == most and spot <= other)
    }
  }
}

proof fn ranks_agree(walks: Walks, shops: Shops, bidder: Trade, day: Int, bid: Plan, other: Plan) {
  require bid.customers == market.would_draw(walks, shops, bid.spot, bidder, bid.price, day)
  require other.customers == market.would_draw(walks, shops, other.spot, bidder, other.price, day)
  require shopkeeper.is_best_price(walks, shops, other.spot, bidder, day, other.price)
  require other.customers * other.price < bid.customers * bid.price
    or (other.customers * other.price == bid.customers * bid.price and bid.spot <= other.spot)
  claim is_tried_first(walks, shops, bidder, day, bid.spot, other.spot)
}

spec fn is_spare(walks: Walks, shops: Shops, spot: Spot) -> Bool {
  any other, rival in shops {
    other != spot
      and shops.get(spot)?.trade == rival.trade
      and market.would_take(walks, shops, spot, rival, other) >= rival.trade.rent
  }
}

// Whether another shop of its trade would cover the rent once this one had gone.
fn can_be_spared(walks: Walks, shops: Shops, spot: Spot) -> Bool {
  proved require market.is_oldest_first(shops) and shops.has(spot)
  claim result == is_spare(walks, shops, spot)

  rivals = rivals_of(shops, spot)
  prove every other, rival in rivals {
    market.customers(walks, rivals, rival.trade, :shop(other)) * rival.price
      == market.would_take(walks, shops, spot, rival, other)
  } by {
    market.takings_come_true(walks, shops, rivals, spot, rival, other)
  }

  rivals.any((other, _) => market.covers_rent(walks, rivals, other))
}

fn rivals_of(shops: Shops, spot: Spot) -> Shops {
  shops.filter((other, rival) => other != spot and rival.trade == shops[spot].trade)
}

// The oldest shop that has settled, and would take at least a fifth more at its best corner.
fn move_for_gain(
  walks: Walks,
  shops: Shops,
  yesterday: Shops,
  vacancies: [Spot],
  day: Int,
) -> Departure? {
  proved require market.is_oldest_first(shops)
  proved require every spot in vacancies { not shops.has(spot) }
  proved require is_a_turn_on(shops, yesterday)
  claim is_move_for_gain(walks, shops, yesterday, vacancies, day, result)

  for spot, shop in shops {
    if (shop.moved_on else shop.opened_on) > day - days_to_settle { continue }
    corner = best_corner(walks, shops, yesterday, vacancies, spot) else continue
    if corner.takings() * 5 >= market.takings(walks, shops, spot) * 6 {
      return Departure { from: spot, to: corner, bidder: none }
    }
  }

  none
}

spec fn is_move_for_gain(
  walks: Walks,
  shops: Shops,
  yesterday: Shops,
  vacancies: [Spot],
  day: Int,
  leaving: Departure?,
) -> Bool {
  plan = leaving else return every spot, _ in shops {
    not would_gain(walks, shops, yesterday, vacancies, day, spot)
  }

  plan.bidder is none
    and would_gain(walks, shops, yesterday, vacancies, day, plan.from)
    and is_best_corner(walks, shops, yesterday, vacancies, plan.from, plan.to)
    and every spot, shop in shops {
      shop.opened_on >= shops[plan.from].opened_on
        or not would_gain(walks, shops, yesterday, vacancies, day, spot)
    }
}

spec fn would_gain(
  walks: Walks,
  shops: Shops,
  yesterday: Shops,
  vacancies: [Spot],
  day: Int,
  spot: Spot,
) -> Bool {
  shop = shops.get(spot) else return false
  now = market.customers(walks, shops, shop.trade, :shop(spot)) * shop.price
  day - (shop.moved_on else shop.opened_on) >= days_to_settle and any corner in vacancies {
    any price: Price {
      would_do(walks, shops, yesterday, vacancies, spot, corner, price)
        and 5 * (takings_at(walks, shops, spot, corner, price) - now) >= now
    }
  }
}

// Where the shop in `from` would take most, and at what price, if that covers its rent.
fn best_corner(
  walks: Walks,
  shops: Shops,
  yesterday: Shops,
  vacancies: [Spot],
  from: Spot,
) -> Plan? {
  proved require shops.has(from) and every spot in vacancies { not shops.has(spot) }
  proved require is_a_turn_on(shops, yesterday)
  claim is_best_corner(walks, shops, yesterday, vacancies, from, result)
  claim if result is some(plan) {
    plan.takings() == takings_at(walks, shops, from, plan.spot, plan.price)
  }

  shop = shops[from]
  rivals = rivals_of(shops, from)
  budgets = walks.homes.map(
    home => (home, shopkeeper.budget(walks, rivals, shop.trade, shop.opened_on, home))
  )

  var best: Plan? = none
  for done, spot in vacancies {
    invariant is_best_corner(walks, shops, yesterday, vacancies[..done], from, best)
    invariant if best is some(plan) {
      plan.takings() == takings_at(walks, shops, from, plan.spot, plan.price)
    }

    // The most that each household would pay here, which is nothing if it can't get here.
    limits = budgets.map(((home, budget)) => budget - (walks.between(home, spot) else budget))
    prove every price: Price {
      every home: Spot {
        market.would_follow(walks, shops, from, Shop { ..shop, price }, spot, home)
          == (walks.between(home, spot) is some(walk)
            and price + walk <= shopkeeper.budget(walks, rivals, shop.trade, shop.opened_on, home))
      }
    }

    prove every price: Price {
      limits.count(limit => price <= limit) == walks.homes.count(
        home => market.would_follow(walks, shops, from, Shop { ..shop, price }, spot, home)
      )
    }

    plan = priced_for(spot, shop, yesterday[from].price, limits)
    prove every price: Price {
      takings_at(walks, shops, from, spot, price) == price * limits.count(limit => price <= limit)
    }

    prove plan.takings() == takings_at(walks, shops, from, spot, plan.price)
    if plan.covers_rent() and (best is not some(other) or rank(plan) < rank(other)) { best = plan }
  }

  best
}

// The best of a shop's present price, a coin less and a coin more, where the earlier wins a tie. It
// may have changed its price on today's turn, and a move mustn't make that a change of two coins.
fn priced_for(spot: Spot, shop: Shop, yesterday: Price, limits: [Int]) -> Plan {
  proved require (shop.price - yesterday).abs() <= 1
  claim result == plan_at(spot, shop.trade, result.price, limits)
  claim (result.price - shop.price).abs() <= 1 and (result.price - yesterday).abs() <= 1
  claim every price: Price {
    takings = price * limits.count(limit => price <= limit)
    wins_tie = result.price == shop.price or (price != shop.price and result.price <= price)
    if (price - shop.price).abs() <= 1 and (price - yesterday).abs() <= 1 {
      takings < result.takings() or (takings == result.takings() and wins_tie)
    }
  }

  var best = plan_at(spot, shop.trade, shop.price, limits)
  for step in [-1, 1] {
    price = Price.of(shop.price + step) else continue
    if (price - yesterday).abs() > 1 { continue }
    plan = plan_at(spot, shop.trade, price, limits)
    if plan.takings() > best.takings() { best = plan }
  }

  best
}

fn plan_at(spot: Spot, trade: Trade, price: Price, limits: [Int]) -> Plan {
  Plan { spot, trade, price, customers: limits.count(limit => price <= limit) }
}

// Each shop's price is within a coin of yesterday's.
pub spec fn is_a_turn_on(shops: Shops, yesterday: Shops) -> Bool {
  every spot, shop in shops {
    yesterday.get(spot) is some(was) and was.price - 1 <= shop.price <= was.price + 1
  }
}

// `corner` is none just when no empty storefront would cover the rent, at any price that the shop
// may ask.
spec fn is_best_corner(
  walks: Walks,
  shops: Shops,
  yesterday: Shops,
  vacancies: [Spot],
  from: Spot,
  corner: Plan?,
) -> Bool {
  shops.has(from)
    and (corner is not some(best)
      or would_do(walks, shops, yesterday, vacancies, from, best.spot, best.price))
    and every spot in vacancies {
      every price: Price {
        if would_do(walks, shops, yesterday, vacancies, from, spot, price) {
          corner is some(best) and is_as_good(walks, shops, from, best, spot, price)
        }
      }
    }
}

// The storefront is empty, and would cover the rent at a price that's within a coin of both the
// present one and yesterday's.
spec fn would_do(
  walks: Walks,
  shops: Shops,
  yesterday: Shops,
  vacancies: [Spot],
  from: Spot,
  spot: Spot,
  price: Price,
) -> Bool {
  shops.get(from) is some(shop)
    and yesterday.get(from) is some(was)
    and vacancies.has(spot)
    and shop.price - 1 <= price <= shop.price + 1
    and was.price - 1 <= price <= was.price + 1
    and takings_at(walks, shops, from, spot, price) >= shop.trade.rent
}

// A tie goes to the upper storefront and then the left, and within one to the present price and
// then the lower.
spec fn is_as_good(
  walks: Walks,
  shops: Shops,
  from: Spot,
  best: Plan,
  spot: Spot,
  price: Price,
) -> Bool {
  most = takings_at(walks, shops, from, best.spot, best.price)
  takings = takings_at(walks, shops, from, spot, price)
  present = shops[from].price
  if takings != most { return takings < most }
  if best.spot != spot { return best.spot < spot }
  best.price == present or (price != present and best.price <= price)
}

spec fn takings_at(walks: Walks, shops: Shops, from: Spot, spot: Spot, price: Price) -> Int {
  market.would_take(walks, shops, from, Shop { ..shops[from], price }, spot)
}

// The highest takings come first. Squares are numbered row by row, so a tie goes to the upper, and
// then to the left.
fn rank(plan: Plan) -> (Int, Int) { (-plan.takings(), plan.spot) }
