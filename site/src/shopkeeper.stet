// How shopkeepers think. Nothing here changes the town: these are only plans, which town.stet
// carries out.
import ./grid { Spot }
import ./market { Shop, Shops, color_count }
import ./trade { Price, Trade }
import ./walks { Walks }

// What a shop could do in a storefront, if every rival kept today's price.
pub data Plan { spot: Spot, trade: Trade, price: Price, customers: Int }

pub fn Plan.takings(self) -> Int { @customers * @price }
pub fn Plan.covers_rent(self) -> Bool { @takings() >= @trade.rent }

pub fn Plan.shop(self, others: Shops, day: Int) -> Shop {
  Shop { trade: @trade, price: @price, opened_on: day, color: free_color(others, @trade, @spot) }
}

// Each trade starts from a color of its own, and going round in threes keeps the first few unlike.
// Once they're all in use, a newcomer takes the one that's furthest away on the map.
fn free_color(others: Shops, trade: Trade, spot: Spot) -> Int {
  var nearest = [grid.size; color_count]
  for other, shop in others {
    if shop.trade == trade {
      nearest[shop.color] = min(nearest[shop.color], grid.distance(spot, other))
    }
  }

  choices = List.filled_by(color_count, turn => (Int(trade) + 3 * turn) % color_count)
  choices.max_by(color => nearest[color]) else panic("there are colors")
}

// The price that would take the most, or the lowest such price. It's worked out for a shop that
// opened on the given day, in place of whatever is in that storefront.
pub fn best_plan(walks: Walks, shops: Shops, spot: Spot, trade: Trade, opened_on: Int) -> Plan {
  claim result.spot == spot and result.trade == trade and result.price <= trade.pedlar_price
  claim result.customers == market.would_draw(walks, shops, spot, trade, result.price, opened_on)
  claim is_best_price(walks, shops, spot, trade, opened_on, result.price)

  limits = price_limits(walks, shops, spot, trade, opened_on)
  var best = Plan { spot, trade, price: 1, customers: 0 }
  for price in 1..trade.pedlar_price + 1 {
    invariant best.customers >= 0 and best.price <= price

    invariant every tried: Price {
      takings = tried * market.would_draw(walks, shops, spot, trade, tried, opened_on)
      tried >= price
        or takings < best.takings()
        or (takings == best.takings() and best.price <= tried)
    }

    plan = Plan { spot, trade, price, customers: limits.count(limit => price <= limit) }
    if plan.takings() > best.takings() { best = plan }
  }

  best
}

// No price would take more, and no lower one would take as much.
pub spec fn is_best_price(
  walks: Walks,
  shops: Shops,
  spot: Spot,
  trade: Trade,
  opened_on: Int,
  best: Price,
) -> Bool {
  most = best * market.would_draw(walks, shops, spot, trade, best, opened_on)
  every price: Price {
    takings = price * market.would_draw(walks, shops, spot, trade, price, opened_on)
    takings < most or (takings == most and best <= price)
  }
}

// What the shop in this storefront asks after its turn. That's a coin nearer its best price, but it
// doesn't step off a price that pays.
pub fn next_price(walks: Walks, shops: Shops, spot: Spot, shop: Shop) -> Price {
  claim is_next_price(walks, shops, spot, shop.trade, shop.opened_on, shop.price, result)
  claim shop.price - 1 <= result <= shop.price + 1
  claim result <= max(shop.price, shop.trade.pedlar_price)

  best = best_plan(walks, shops, spot, shop.trade, shop.opened_on).price
  if best == shop.price { return best }

  stepped = best.clamp(shop.price - 1, shop.price + 1)
  limits = price_limits(walks, shops, spot, shop.trade, shop.opened_on)
  pays_now = shop.price * limits.count(limit => shop.price <= limit) >= shop.trade.rent
  would_pay = stepped * limits.count(limit => stepped <= limit) >= shop.trade.rent
  if pays_now and not would_pay { shop.price } else { stepped }
}

pub spec fn is_next_price(
  walks: Walks,
  shops: Shops,
  spot: Spot,
  trade: Trade,
  opened_on: Int,
  was: Price,
  now: Price,
) -> Bool {
  opaque

  any best: Price {
    stepped = was + (best - was).clamp(-1, 1)
    stays = pays_at(walks, shops, spot, trade, opened_on, was)
      and not pays_at(walks, shops, spot, trade, opened_on, stepped)
    is_best_price(walks, shops, spot, trade, opened_on, best)
      and now == if stays { was } else { stepped }
  }
}

pub spec fn pays_at(
  walks: Walks,
  shops: Shops,
  spot: Spot,
  trade: Trade,
  opened_on: Int,
  price: Int,
) -> Bool {
  price * market.would_draw(walks, shops, spot, trade, price, opened_on) >= trade.rent
}

// For each household in reach, the highest price at which it would come to this storefront.
fn price_limits(walks: Walks, shops: Shops, spot: Spot, trade: Trade, opened_on: Int) -> List<Int> {
  claim every price: Price {
    result.count(limit => price <= limit)
      == market.would_draw(walks, shops, spot, trade, price, opened_on)
  }

  var rivals = copy shops
  rivals.retain((other, shop) => other != spot and shop.trade == trade)
  var limits = List<Int>()
  for done, home in walks.homes {
    invariant every price: Price {
      limits.count(most => price <= most) == walks.homes[..done].count(
        other => market.would_choose(walks, shops, spot, trade, price, opened_on, other)
      )
    }

    walk = walks.between(home, spot) else continue
    limit = budget(walks, rivals, trade, opened_on, home) - walk
    prove every price: Price {
      (price <= limit) == market.would_choose(walks, shops, spot, trade, price, opened_on, home)
    }

    limits.push(limit)
  }

  limits
}

// The most that a household would spend at a shop of this date, counting the walk.
pub fn budget(walks: Walks, rivals: Shops, trade: Trade, opened_on: Int, home: Spot) -> Int {
  offer = market.best_offer(walks, rivals, trade, home)
  loses_tie = offer.seller is :shop(other) and rivals[other].opened_on < opened_on
  offer.total() - (if loses_tie { 1 } else { 0 })
}

// Who opens today, if anyone does.
pub fn keenest(walks: Walks, shops: Shops, vacancies: [Spot], day: Int) -> Plan? {
  claim if result is some(plan) {
    vacancies.has(plan.spot) and is_sound(walks, shops, plan, day)
  }

  claim every spot in vacancies {
    every trade: Trade { is_not_passed_over(walks, shops, spot, trade, day, result) }
  }

  var best: Plan? = none
  for done, spot in vacancies {
    for tried, trade in Trade.all {
      invariant every i in 0..done {
        every other: Trade {
          is_not_passed_over(walks, shops, vacancies[i], other, day, best)
        }
      }

      invariant every other: Trade {
        Int(other) >= tried or is_not_passed_over(walks, shops, spot, other, day, best)
      }

      plan = best_plan(walks, shops, spot, trade, day)
      if plan.covers_rent() and (best is not some(other) or goes_before(shops, plan, other)) {
        best = plan
      }
    }
  }

  best
}

// The plan's customers would really come, and would cover the rent.
spec fn is_sound(walks: Walks, shops: Shops, plan: Plan, day: Int) -> Bool {
  plan.price <= plan.trade.pedlar_price
    and plan.customers == market.would_draw(walks, shops, plan.spot, plan.trade, plan.price, day)
    and plan.customers * plan.price >= plan.trade.rent
}

// If this trade could cover the rent here at any price, whoever is chosen has as good a right.
pub spec fn is_not_passed_over(
  walks: Walks,
  shops: Shops,
  spot: Spot,
  trade: Trade,
  day: Int,
  chosen: Plan?,
) -> Bool {
  every price: Price {
    takings = price * market.would_draw(walks, shops, spot, trade, price, day)
    if takings >= trade.rent {
      chosen is some(plan)
        and may_go_before(shops, plan.trade, plan.customers * plan.price, trade, takings)
    }
  }
}

// A trade that the town lacks has the first pick, and the rarest of those goes first. After that,
// it's whoever expects to cover the rent most times over.
pub spec fn may_go_before(
  shops: Shops,
  trade: Trade,
  takings: Int,
  other_trade: Trade,
  other_takings: Int,
) -> Bool {
  is_lacking = every _, shop in shops { shop.trade != trade }
  is_other_lacking = every _, shop in shops { shop.trade != other_trade }
  if trade != other_trade and (is_lacking or is_other_lacking) {
    is_lacking and (not is_other_lacking or Int(trade) > Int(other_trade))
  } else {
    takings * other_trade.rent >= other_takings * trade.rent
  }
}

// The two ratios are cross-multiplied, since dividing would round a slim lead away.
fn goes_before(shops: Shops, plan: Plan, other: Plan) -> Bool {
  claim result != may_go_before(shops, other.trade, other.takings(), plan.trade, plan.takings())

  (rarity(shops, plan.trade), plan.takings() * other.trade.rent)
    > (rarity(shops, other.trade), other.takings() * plan.trade.rent)
}

// A rarer trade has a higher rent. Rarity only counts for a trade that the town lacks.
fn rarity(shops: Shops, trade: Trade) -> Int {
  if shops.all((_, shop) => shop.trade != trade) { trade.rent } else { 0 }
}
