// The rules of moves and buyouts, which departure.stet is proved to keep. None of this runs.
part of departure

// A trade that the town lacks opens before anyone leaves, and a buyout comes before a move for
// gain.
pub spec fn Midday.is_due(self, event: Departure?) -> Bool {
  opaque

  if (any trade: Trade { is_wanted(@walks, @shops, @vacancies, trade, @day) }) {
    return event is none
  }

  rarer_are_refused = every trade: Trade {
    is_rarer = event?.bidder() is not some(bidder) or trade.rent > bidder.rent
    if is_rarer and @may_bid(trade) { @is_buyout(trade, none) }
  }

  rarer_are_refused
    and if event?.bidder() is some(bidder) {
      @may_bid(bidder) and @is_buyout(bidder, event)
    } else {
      @is_move_for_gain(event)
    }
}

// The shop has somewhere to go that will pay, or else a rival will.
pub spec fn Midday.is_sound(self, leaving: Departure) -> Bool {
  @shops.has(leaving.from)
    and if leaving.to() is some(corner) {
      @would_do(leaving.from, corner.spot, corner.price)
    } else {
      @is_spare(leaving.from)
    }
}

spec fn Departure.bidder(self) -> Trade? {
  match @kind {
    :moves_for_gain(_) => none
    :moves_for_bidder(_, bidder) | :sells_up(bidder) => bidder
  }
}

// Each shop's price is within a coin of yesterday's.
spec fn is_a_turn_on(shops: Shops, yesterday: Shops) -> Bool {
  every spot, shop in shops {
    yesterday.get(spot) is some(was) and was.price - 1 <= shop.price <= was.price + 1
  }
}

// Waiting

pub spec fn is_wanted(
  walks: Walks,
  shops: Shops,
  storefronts: [Spot],
  trade: Trade,
  day: Int,
) -> Bool {
  (every _, shop in shops { shop.trade != trade })
    and any spot in storefronts { could_pay(walks, shops, spot, trade, day) }
}

spec fn could_pay(walks: Walks, shops: Shops, spot: Spot, trade: Trade, day: Int) -> Bool {
  any price: Price { shopkeeper.pays_at(walks, shops, spot, trade, day, price) }
}

spec fn Midday.wait_after(self, evening: Shops, trade: Trade) -> Int {
  if is_wanted(@walks, evening, @storefronts, trade, @day) {
    min(@yesterday.days_waited(trade) + 1, days_to_bid)
  } else {
    0
  }
}

// Buyouts

// Today would be its tenth day or a later one, and no storefront without a shop would do.
spec fn Midday.may_bid(self, trade: Trade) -> Bool {
  @yesterday.days_waited(trade) >= days_to_bid - 1
    and (every _, shop in @shops { shop.trade != trade })
    and every spot in @storefronts {
      @shops.has(spot) or not could_pay(@walks, @shops, spot, trade, @day)
    }
}

// Of the shops that would give way where the bidder could cover its rent, it's the one on the best
// storefront. That one only sells up if it has no corner to go to.
spec fn Midday.is_buyout(self, bidder: Trade, event: Departure?) -> Bool {
  none_is_passed_over = every spot, _ in @shops {
    if @gives_way(spot) and could_pay(@walks, @shops, spot, bidder, @day) {
      event is some(leaving) and @is_tried_first(bidder, leaving.from, spot)
    }
  }

  leaving = event else return none_is_passed_over
  none_is_passed_over
    and leaving.bidder() == bidder
    and @shops.has(leaving.from)
    and could_pay(@walks, @shops, leaving.from, bidder, @day)
    and @is_best_corner(leaving.from, leaving.to())
    and (leaving.to() is not none or @is_spare(leaving.from))
}

spec fn Midday.gives_way(self, spot: Spot) -> Bool {
  @is_spare(spot) or not @is_best_corner(spot, none)
}

spec fn Midday.is_tried_first(self, bidder: Trade, spot: Spot, other: Spot) -> Bool {
  opaque

  any best: Price {
    most = best * market.would_draw(@walks, @shops, spot, bidder, best, @day)
    every price: Price {
      takings = price * market.would_draw(@walks, @shops, other, bidder, price, @day)
      takings < most or (takings == most and spot <= other)
    }
  }
}

spec fn Midday.is_spare(self, spot: Spot) -> Bool {
  any other, rival in @shops {
    other != spot
      and @shops.get(spot)?.trade == rival.trade
      and market.would_take(@walks, @shops, spot, rival, other) >= rival.trade.rent
  }
}

// Moves for gain

spec fn Midday.is_move_for_gain(self, event: Departure?) -> Bool {
  leaving = event else return every spot, _ in @shops { not @would_gain(spot) }

  leaving.bidder() is none
    and @would_gain(leaving.from)
    and @is_best_corner(leaving.from, leaving.to())
    and every spot, shop in @shops {
      shop.opened_on >= @shops[leaving.from].opened_on or not @would_gain(spot)
    }
}

spec fn Midday.would_gain(self, spot: Spot) -> Bool {
  shop = @shops.get(spot) else return false
  now = market.customers(@walks, @shops, shop.trade, :shop(spot)) * shop.price
  @day - (shop.moved_on else shop.opened_on) >= days_to_settle and any corner in @vacancies {
    any price: Price {
      @would_do(spot, corner, price) and 5 * (@takings_at(spot, corner, price) - now) >= now
    }
  }
}

// The best corner

// `corner` is none just when no empty storefront would cover the rent, at any price that the shop
// may ask.
spec fn Midday.is_best_corner(self, from: Spot, corner: Plan?) -> Bool {
  @is_best_among(@vacancies, from, corner)
}

spec fn Midday.is_best_among(self, weighed: [Spot], from: Spot, corner: Plan?) -> Bool {
  @shops.has(from)
    and (corner is not some(best)
      or (weighed.has(best.spot) and @would_do(from, best.spot, best.price)))
    and every spot in weighed {
      every price: Price {
        if @would_do(from, spot, price) {
          corner is some(best) and @is_as_good(from, best, spot, price)
        }
      }
    }
}

// The storefront is empty, and would cover the rent at a price that's within a coin of both the
// present one and yesterday's.
spec fn Midday.would_do(self, from: Spot, spot: Spot, price: Price) -> Bool {
  @shops.get(from) is some(shop)
    and @yesterday.shops.get(from) is some(was)
    and @vacancies.has(spot)
    and shop.price - 1 <= price <= shop.price + 1
    and was.price - 1 <= price <= was.price + 1
    and @takings_at(from, spot, price) >= shop.trade.rent
}

// A tie goes to the upper storefront and then the left, and within one to the present price and
// then the lower.
spec fn Midday.is_as_good(self, from: Spot, best: Plan, spot: Spot, price: Price) -> Bool {
  most = @takings_at(from, best.spot, best.price)
  takings = @takings_at(from, spot, price)
  present = @shops[from].price
  if takings != most { return takings < most }
  if best.spot != spot { return best.spot < spot }
  best.price == present or (price != present and best.price <= price)
}

spec fn Midday.takings_at(self, from: Spot, spot: Spot, price: Price) -> Int {
  market.would_take(@walks, @shops, from, Shop { ..@shops[from], price }, spot)
}
