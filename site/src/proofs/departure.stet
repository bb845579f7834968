// Why the sums in departure.stet give what specs/departure.stet asks for.
part of departure

// There's a bid for just those shops' storefronts where the trade could cover its rent. Each is at
// its best price, and they're in order of rank.
spec fn Midday.are_bids(self, bidder: Trade, bids: [Plan]) -> Bool {
  (every spot, _ in @shops {
    if could_pay(@walks, @shops, spot, bidder, @day) {
      any i in 0..bids.size { bids[i].spot == spot }
    }
  })
    and (every bid in bids {
      @shops.has(bid.spot) and @is_best_bid(bidder, bid) and bid.takings() >= bidder.rent
    })
    and every later in 0..bids.size {
      every earlier in 0..later { rank(bids[earlier]) <= rank(bids[later]) }
    }
}

spec fn Midday.is_best_bid(self, bidder: Trade, bid: Plan) -> Bool {
  bid.customers == market.would_draw(@walks, @shops, bid.spot, bidder, bid.price, @day)
    and shopkeeper.is_best_price(@walks, @shops, bid.spot, bidder, @day, bid.price)
}

proof fn later_bids_are_no_better(midday: Midday, bidder: Trade, bids: [Plan], tried: Int) {
  require midday.are_bids(bidder, bids) and 0 <= tried < bids.size
  claim every i in tried..bids.size {
    midday.is_tried_first(bidder, bids[tried].spot, bids[i].spot)
  } by {
    ranks_agree(midday, bidder, bids[tried], bids[i])
  }
}

proof fn ranks_agree(midday: Midday, bidder: Trade, bid: Plan, other: Plan) {
  require midday.is_best_bid(bidder, bid) and midday.is_best_bid(bidder, other)
  require other.customers * other.price < bid.customers * bid.price
    or (other.customers * other.price == bid.customers * bid.price and bid.spot <= other.spot)
  claim midday.is_tried_first(bidder, bid.spot, other.spot)
}

spec fn Midday.are_rivals_of(self, spot: Spot, rivals: Shops) -> Bool {
  every other: Spot {
    if other != spot and @shops.get(other)?.trade == @shops.get(spot)?.trade {
      identical(rivals.get(other), @shops.get(other))
    } else {
      not rivals.has(other)
    }
  }
}

proof fn rivals_take_what_was_foreseen(midday: Midday, gone: Spot, rivals: Shops) {
  require midday.shops.has(gone) and midday.are_rivals_of(gone, rivals)
  claim every spot, rival in rivals {
    market.customers(midday.walks, rivals, rival.trade, :shop(spot)) * rival.price
      == market.would_take(midday.walks, midday.shops, gone, rival, spot)
  } by {
    market.takings_come_true(midday.walks, midday.shops, rivals, gone, rival, spot)
  }
}

// A household follows the shop to `spot` just when the price is within its limit.
proof fn limits_give_takings(
  midday: Midday,
  from: Spot,
  spot: Spot,
  rivals: Shops,
  budgets: [(Spot, Int)],
  limits: [Int],
) {
  require midday.shops.has(from) and not midday.shops.has(spot)
  require midday.are_rivals_of(from, rivals)

  spec walks = midday.walks
  spec shop = midday.shops[from]

  require budgets == walks.homes.map(
    home => (home, shopkeeper.budget(walks, rivals, shop.trade, shop.opened_on, home))
  )
  require limits
    == budgets.map(((home, budget)) => budget - (walks.between(home, spot) else budget))

  claim every price: Price {
    midday.takings_at(from, spot, price) == price * limits.count(limit => price <= limit)
  }

  prove every price: Price {
    every home: Spot {
      market.would_follow(walks, midday.shops, from, Shop { ..shop, price }, spot, home)
        == (walks.between(home, spot) is some(walk)
          and price + walk <= shopkeeper.budget(walks, rivals, shop.trade, shop.opened_on, home))
    }
  }
}
