// Where each household buys, and so how many customers each shop has.
import json { Json }
import ./grid { Spot }
import ./land { Land }
import ./trade { Price, Trade }
import ./walks { Walks }

// style.css has a class for each color of awning, from tint-0 up.
pub const color_count = 8
pub type Color = Int where 0 <= it < color_count

// Only one shop opens in a day, so `opened_on` also tells shops apart. `missed_on` has the recent
// days on which it didn't cover its rent, and `moved_on` the day of its last move.
pub data Shop {
  trade: Trade,
  price: Price,
  opened_on: Int,
  missed_on: List<Int> = [],
  color: Color = 0,
  moved_on: Int? = none,
}

pub Shop is Json

// Each shop is listed under its storefront.
pub type Shops = Map<Spot, Shop>

// The shops are listed in the order in which they opened, and no two opened on the same day.
pub spec fn is_oldest_first(shops: Shops) -> Bool {
  every later in 0..shops.size {
    every earlier in 0..later {
      shops.value_at(earlier).opened_on < shops.value_at(later).opened_on
    }
  }
}

pub type Seller = pedlar | shop(Spot)

// Each step of the walk costs a coin.
pub data Offer { seller: Seller, price: Int, walk: Int }

pub fn Offer.total(self) -> Int { @price + @walk }

// The offer that a household takes. In a tie it prefers a shop to the pedlar, and an older shop to
// a newer one, so a newcomer has to undercut.
pub fn best_offer(walks: Walks, shops: Shops, trade: Trade, home: Spot) -> Offer {
  // The offer is one that somebody really makes.
  claim match result.seller {
    :pedlar => result.price == trade.pedlar_price and result.walk == 0
    :shop(spot) => shops.get(spot) is some(shop)
      and shop.trade == trade
      and result.price == shop.price
      and walks.between(home, spot) == result.walk
  }

  // Nobody in reach is cheaper, counting the walk.
  claim result.price + result.walk <= trade.pedlar_price
  claim every spot, shop in shops {
    if shop.trade == trade and walks.between(home, spot) is some(walk) {
      result.price + result.walk <= shop.price + walk
    }
  }

  // The pedlar wins no tie, and nor does a newer shop.
  claim every spot, shop in shops {
    if shop.trade == trade
        and walks.between(home, spot) is some(walk)
        and result.price + result.walk == shop.price + walk {
      result.seller is :shop(chosen) and shops[chosen].opened_on <= shop.opened_on
    }
  }

  claim never panics

  var best = Offer { seller: :pedlar, price: trade.pedlar_price, walk: 0 }
  var best_opened_on: Int? = none
  for spot, shop in shops {
    invariant best_opened_on
      == if best.seller is :shop(chosen) { shops.get(chosen)?.opened_on } else { none }

    if shop.trade != trade { continue }
    walk = walks.between(home, spot) else continue
    total = shop.price + walk
    wins_tie = best_opened_on is not some(day) or shop.opened_on < day
    if total < best.total() or (total == best.total() and wins_tie) {
      best = Offer { seller: :shop(spot), price: shop.price, walk }
      best_opened_on = shop.opened_on
    }
  }

  best
}

pub fn customers(walks: Walks, shops: Shops, trade: Trade, seller: Seller) -> Int {
  walks.homes.count(home => best_offer(walks, shops, trade, home).seller == seller)
}

// Whether a household would come to a shop with this price and date, if that stood in place of
// whatever is in the storefront.
pub spec fn would_choose(
  walks: Walks,
  shops: Shops,
  spot: Spot,
  trade: Trade,
  price: Int,
  opened_on: Int,
  home: Spot,
) -> Bool {
  walks.between(home, spot) is some(walk)
    and price + walk <= trade.pedlar_price
    and every other, rival in shops {
      if other != spot and rival.trade == trade and walks.between(home, other) is some(rival_walk) {
        price + walk < rival.price + rival_walk
          or (price + walk == rival.price + rival_walk and opened_on <= rival.opened_on)
      }
    }
}

pub spec fn would_draw(
  walks: Walks,
  shops: Shops,
  spot: Spot,
  trade: Trade,
  price: Int,
  opened_on: Int,
) -> Int {
  claim result >= 0 and (price <= trade.pedlar_price or result == 0)

  walks.homes.count(home => would_choose(walks, shops, spot, trade, price, opened_on, home))
}

// A shop that opens gets just the customers that were foreseen for it.
pub proof fn forecast_comes_true(
  walks: Walks,
  before: Shops,
  after: Shops,
  spot: Spot,
  shop: Shop,
) {
  require after.get(spot) is some(opened) and identical(opened, shop)
  require every other: Spot {
    other == spot or identical(after.get(other), before.get(other))
  }

  require every other, rival in before { other == spot or rival.opened_on != shop.opened_on }
  claim customers(walks, after, shop.trade, :shop(spot))
    == would_draw(walks, before, spot, shop.trade, shop.price, shop.opened_on)

  count_same(
    walks.homes,
    home => best_offer(walks, after, shop.trade, home).seller == :shop(spot),
    home => would_choose(walks, before, spot, shop.trade, shop.price, shop.opened_on, home),
  )
}

// Whether a household would come to this shop if it stood at `spot`, and `gone` were given up.
pub spec fn would_follow(
  walks: Walks,
  shops: Shops,
  gone: Spot,
  shop: Shop,
  spot: Spot,
  home: Spot,
) -> Bool {
  walks.between(home, spot) is some(walk)
    and shop.price + walk <= shop.trade.pedlar_price
    and every other, rival in shops {
      if other != gone
          and other != spot
          and rival.trade == shop.trade
          and walks.between(home, other) is some(rival_walk) {
        shop.price + walk < rival.price + rival_walk
          or (shop.price + walk == rival.price + rival_walk and shop.opened_on <= rival.opened_on)
      }
    }
}

pub spec fn would_take(walks: Walks, shops: Shops, gone: Spot, shop: Shop, spot: Spot) -> Int {
  claim shop.price <= shop.trade.pedlar_price or result == 0

  walks.homes.count(home => would_follow(walks, shops, gone, shop, spot, home)) * shop.price
}

// Once a storefront is given up, a shop takes just what was foreseen, whether it moved or stayed.
pub proof fn takings_come_true(
  walks: Walks,
  before: Shops,
  after: Shops,
  gone: Spot,
  shop: Shop,
  spot: Spot,
) {
  require after.get(spot) is some(now)
    and now.trade == shop.trade
    and now.price == shop.price
    and now.opened_on == shop.opened_on
  require every other, rival in after {
    other == spot
      or (other != gone and before.get(other) == rival and rival.opened_on != shop.opened_on)
  }

  require every other, rival in before {
    other == gone or rival.trade != shop.trade or after.has(other)
  }

  claim customers(walks, after, shop.trade, :shop(spot)) * shop.price
    == would_take(walks, before, gone, shop, spot)

  count_same(
    walks.homes,
    home => best_offer(walks, after, shop.trade, home).seller == :shop(spot),
    home => would_follow(walks, before, gone, shop, spot, home),
  )
}

// What the shop in this storefront takes in a day.
pub fn takings(walks: Walks, shops: Shops, spot: Spot) -> Int {
  shop = shops.get(spot) else return 0
  customers(walks, shops, shop.trade, :shop(spot)) * shop.price
}

pub fn covers_rent(walks: Walks, shops: Shops, spot: Spot) -> Bool {
  claim result
    == (shops.get(spot) is some(shop)
      and customers(walks, shops, shop.trade, :shop(spot)) * shop.price >= shop.trade.rent)

  shops.get(spot) is some(shop) and takings(walks, shops, spot) >= shop.trade.rent
}

// How one trade's customers are shared out. A seller who has none isn't listed.
pub fn shares(walks: Walks, shops: Shops, trade: Trade) -> Map<Seller, Int> {
  // Every household is counted once, for the seller that it chose.
  claim result.values().sum() == walks.homes.size
  claim every seller: Seller {
    (result.get(seller) else 0) == customers(walks, shops, trade, seller)
  }

  var counts = Map<Seller, Int>()
  for done, home in walks.homes {
    invariant every seller: Seller {
      (counts.get(seller) else 0) == walks.homes[..done].count(
        other => best_offer(walks, shops, trade, other).seller == seller
      )
    }

    counts.get_or_insert(best_offer(walks, shops, trade, home).seller, 0) += 1
  }

  counts
}

// No cottage on the map is left out of a trade's customers, and none buys twice.
pub proof fn every_cottage_buys_once(land: Land, shops: Shops, trade: Trade) {
  claim if shares(Walks(land), shops, trade) returns counts {
    counts.values().sum() == land.count(:cottage)
  }
}
