// How shopkeepers think. Nothing here changes the town: these are only plans, and town.stet decides
// which of them the rules allow.
import ./grid { Spot }
import ./market { Shop, Shops, color_count }
import ./trade { Price, Trade }
import ./walks { Walks }

// What a shop could do in a storefront, if every rival kept today's price.
pub data Plan { spot: Spot, trade: Trade, price: Price, customers: Int }

pub fn Plan.takings(self) -> Int { @customers * @price }
pub fn Plan.covers_rent(self) -> Bool { @takings() >= @trade.rent }

pub fn Plan.shop(self, others: Shops, day: Int) -> Shop {
  Shop { trade: @trade, price: @price, opened_on: day, color: free_color(others, @trade) }
}

// Each trade starts from a color of its own, and a newcomer takes the one that its rivals use
// least. Going round in threes keeps the first few far apart.
fn free_color(others: Shops, trade: Trade) -> Int {
  choices = List.filled_by(color_count, turn => (Int(trade) + 3 * turn) % color_count)
  choices.min_by(color => others.count((_, shop) => shop.trade == trade and shop.color == color))
    else panic("there are colors")
}

// The price that would take the most, or the lowest such price. It's worked out for a shop that
// opened on the given day, in place of whatever is in that storefront.
pub fn best_plan(walks: Walks, shops: Shops, spot: Spot, trade: Trade, opened_on: Int) -> Plan {
  claim result.spot == spot and result.trade == trade and result.price <= trade.pedlar_price
  claim result.customers == market.would_draw(walks, shops, spot, trade, result.price, opened_on)
  claim every price: Price {
    takings = price * market.would_draw(walks, shops, spot, trade, price, opened_on)
    takings < result.takings() or (takings == result.takings() and result.price <= price)
  }

  limits = price_limits(walks, shops, spot, trade, opened_on)
  var best = Plan { spot, trade, price: 1, customers: 0 }
  for price in 1..trade.pedlar_price + 1 {
    invariant best.customers >= 0 and best.price <= price
    invariant if price == 1 {
      best.customers == 0
    } else {
      best.customers == market.would_draw(walks, shops, spot, trade, best.price, opened_on)
    }

    invariant every tried: Price {
      takings = tried * market.would_draw(walks, shops, spot, trade, tried, opened_on)
      tried >= price
        or takings < best.takings()
        or (takings == best.takings() and best.price <= tried)
    }

    plan = Plan { spot, trade, price, customers: limits.count(limit => price <= limit) }
    if plan.takings() > best.takings() { best = plan }
  }

  best
}

// For each household in reach, the highest price at which it would come to this storefront.
fn price_limits(walks: Walks, shops: Shops, spot: Spot, trade: Trade, opened_on: Int) -> List<Int> {
  claim every price: Price {
    result.count(limit => price <= limit)
      == market.would_draw(walks, shops, spot, trade, price, opened_on)
  }

  var rivals = copy shops
  rivals.retain((other, shop) => other != spot and shop.trade == trade)
  var limits = List<Int>()
  for done, home in walks.homes {
    invariant every price: Price {
      limits.count(most => price <= most) == walks.homes[..done].count(
        other => market.would_choose(walks, shops, spot, trade, price, opened_on, other)
      )
    }

    walk = walks.between(home, spot) else continue
    offer = market.best_offer(walks, rivals, trade, home)
    loses_tie = offer.seller is :shop(other) and rivals[other].opened_on < opened_on
    limit = offer.total() - walk - (if loses_tie { 1 } else { 0 })
    prove every price: Price {
      (price <= limit) == market.would_choose(walks, shops, spot, trade, price, opened_on, home)
    }

    limits.push(limit)
  }

  limits
}

// Who opens today, if anyone does. A trade that the town lacks has the first pick, and the rarest
// of those goes first. After that, it's whoever expects to cover the rent most times over.
pub fn keenest(walks: Walks, shops: Shops, vacancies: [Spot], day: Int) -> Plan? {
  claim if result is some(plan) {
    vacancies.has(plan.spot) and plan.price <= plan.trade.pedlar_price
  }

  plans =
    vacancies.flat_map(spot => Trade.all.map(trade => best_plan(walks, shops, spot, trade, day)))
  plans.filter(plan => plan.covers_rent()).max_by(plan => {
    is_first = shops.all((_, shop) => shop.trade != plan.trade)
    (if is_first { plan.trade.rent } else { 0 }, plan.takings() * 1000 / plan.trade.rent)
  })
}
