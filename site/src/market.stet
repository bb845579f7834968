// Where each household buys, and so how many customers each shop has.
import json { Json }
import ./grid { Spot }
import ./land { Land }
import ./trade { Price, Trade }
import ./walks { Walks }

// style.css has a class for each color of awning, from tint-0 up.
pub const color_count = 8
pub type Color = Int where 0 <= it < color_count

// Only one shop opens in a day, so `opened_on` also tells shops apart. `missed_on` has the recent
// days on which it didn't cover its rent.
pub data Shop {
  trade: Trade,
  price: Price,
  opened_on: Int,
  missed_on: List<Int> = [],
  color: Color = 0,
}

pub Shop is Json

// Each shop is listed under its storefront.
pub type Shops = Map<Spot, Shop>

// The shops are listed in the order in which they opened, and no two opened on the same day.
pub spec fn is_oldest_first(shops: Shops) -> Bool {
  every later in 0..shops.size {
    every earlier in 0..later {
      shops.value_at(earlier).opened_on < shops.value_at(later).opened_on
    }
  }
}

pub type Seller = pedlar | shop(Spot)

// Each step of the walk costs a coin.
pub data Offer { seller: Seller, price: Int, walk: Int }

pub fn Offer.total(self) -> Int { @price + @walk }

// The offer that a household takes. In a tie it prefers a shop to the pedlar, and an older shop to
// a newer one, so a newcomer has to undercut.
pub fn best_offer(walks: Walks, shops: Shops, trade: Trade, home: Spot) -> Offer {
  // The offer is one that somebody really makes.
  claim match result.seller {
    :pedlar => result.price == trade.pedlar_price and result.walk == 0
    :shop(spot) => shops.get(spot) is some(shop)
      and shop.trade == trade
      and result.price == shop.price
      and walks.between(home, spot) == result.walk
  }

  // Nobody in reach is cheaper, counting the walk.
  claim result.price + result.walk <= trade.pedlar_price
  claim every spot, shop in shops {
    if shop.trade == trade and walks.between(home, spot) is some(walk) {
      result.price + result.walk <= shop.price + walk
    }
  }

  var best = Offer { seller: :pedlar, price: trade.pedlar_price, walk: 0 }
  var best_opened_on = Int.max_value()
  for spot, shop in shops {
    if shop.trade != trade { continue }
    walk = walks.between(home, spot) else continue
    total = shop.price + walk
    if total < best.total() or (total == best.total() and shop.opened_on < best_opened_on) {
      best = Offer { seller: :shop(spot), price: shop.price, walk }
      best_opened_on = shop.opened_on
    }
  }

  best
}

pub fn customers(walks: Walks, shops: Shops, trade: Trade, seller: Seller) -> Int {
  walks.homes.count(home => best_offer(walks, shops, trade, home).seller == seller)
}

// What the shop in this storefront takes in a day.
pub fn takings(walks: Walks, shops: Shops, spot: Spot) -> Int {
  shop = shops.get(spot) else return 0
  customers(walks, shops, shop.trade, :shop(spot)) * shop.price
}

pub fn covers_rent(walks: Walks, shops: Shops, spot: Spot) -> Bool {
  claim result
    == (shops.get(spot) is some(shop)
      and customers(walks, shops, shop.trade, :shop(spot)) * shop.price >= shop.trade.rent)

  shops.get(spot) is some(shop) and takings(walks, shops, spot) >= shop.trade.rent
}

// How one trade's customers are shared out. A seller who has none isn't listed.
pub fn shares(walks: Walks, shops: Shops, trade: Trade) -> Map<Seller, Int> {
  // Every household is counted once, for the seller that it chose.
  claim result.values().sum() == walks.homes.size
  claim every seller: Seller {
    (result.get(seller) else 0) == customers(walks, shops, trade, seller)
  }

  var counts = Map<Seller, Int>()
  for done, home in walks.homes {
    invariant every seller: Seller {
      (counts.get(seller) else 0) == walks.homes[..done].count(
        other => best_offer(walks, shops, trade, other).seller == seller
      )
    }

    counts.get_or_insert(best_offer(walks, shops, trade, home).seller, 0) += 1
  }

  counts
}

// No cottage on the map is left out of a trade's customers, and none buys twice.
pub proof fn every_cottage_buys_once(land: Land, shops: Shops, trade: Trade) {
  claim if shares(Walks(land), shops, trade) returns counts {
    counts.values().sum() == land.count(:cottage)
  }
}
