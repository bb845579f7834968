// Who shops where, in the form that the map draws.
import ./grid { Spot }
import ./land { Land }
import ./market { Shop, Shops }
import ./trade { Trade }
import ./walks { Walks }

// `homes` are the shop's customers. `area` also has the lanes and the grass from which a household
// would choose it.
pub data Catchment { key spot: Spot, shop: Shop, homes: List<Spot>, area: List<Spot> }

// Whether its price tag has a warning.
pub fn Catchment.is_short(self) -> Bool { @homes.size * @shop.price < @shop.trade.rent }

pub fn all_of(land: Land, walks: Walks, shops: Shops, trade: Trade) -> List<Catchment> {
  // Each shop of the trade has one catchment, and no other shop has any.
  claim every one in result { shops.get(one.spot) == one.shop and one.shop.trade == trade }
  claim every spot, shop in shops {
    shop.trade != trade or any one in result { one.spot == spot }
  }

  claim result.all_distinct(one => one.spot)

  // Its homes are the very households that the market counts, so it's short just when the rent is
  // missed.
  claim every one in result {
    one.homes == walks.homes.filter(home => goes_to(walks, shops, trade, home, one.spot))
      and one.homes.size == market.customers(walks, shops, trade, :shop(one.spot))
      and one.is_short() != market.covers_rent(walks, shops, one.spot)
  }

  // It colors its own storefront, and all the built or open ground from which it would be chosen.
  claim every one in result {
    every spot: Spot {
      one.area.has(spot) == is_colored(land, walks, shops, trade, spot, one.spot)
    }
  }

  var found = Map<Spot, Catchment>()
  for spot, shop in shops {
    if shop.trade == trade {
      found[spot] = Catchment { spot, shop, homes: [], area: [spot] }
    }
  }

  for done, home in walks.homes {
    invariant lists_shops(found, shops, trade)
    invariant every storefront, one in found {
      one.area == [storefront]
        and one.homes
          == walks.homes[..done].filter(other => goes_to(walks, shops, trade, other, storefront))
    }

    :shop(chosen) = market.best_offer(walks, shops, trade, home).seller else continue
    found[chosen].homes.push(home)
  }

  for spot in 0..grid.size {
    invariant lists_shops(found, shops, trade)
    invariant every storefront, one in found {
      one.homes == walks.homes.filter(home => goes_to(walks, shops, trade, home, storefront))
        and every other: Spot {
          one.area.has(other)
            == (other == storefront
              or (other < spot and is_colored(land, walks, shops, trade, other, storefront)))
        }
    }

    if found.has(spot) or land.at(spot) is :water | :bridge | :woods | :rocks { continue }
    :shop(chosen) = market.best_offer(walks, shops, trade, spot).seller else continue
    found[chosen].area.push(spot)
  }

  prove every storefront, one in found {
    one.homes.size == market.customers(walks, shops, trade, :shop(storefront))
  } by {
    counts_agree(walks, shops, trade, storefront)
  }

  found.values()
}

spec fn goes_to(walks: Walks, shops: Shops, trade: Trade, home: Spot, storefront: Spot) -> Bool {
  market.best_offer(walks, shops, trade, home).seller == :shop(storefront)
}

spec fn is_colored(
  land: Land,
  walks: Walks,
  shops: Shops,
  trade: Trade,
  spot: Spot,
  storefront: Spot,
) -> Bool {
  if shops.get(spot)?.trade == trade { return spot == storefront }
  land.tiles[spot] is :grass | :lane | :cottage | :storefront
    and goes_to(walks, shops, trade, spot, storefront)
}

spec fn lists_shops(found: Map<Spot, Catchment>, shops: Shops, trade: Trade) -> Bool {
  (every spot: Spot { found.has(spot) == (shops.get(spot)?.trade == trade) })
    and every spot, one in found { one.spot == spot and shops.get(spot) == one.shop }
}

proof fn counts_agree(walks: Walks, shops: Shops, trade: Trade, spot: Spot) {
  claim walks.homes.filter(home => goes_to(walks, shops, trade, home, spot)).size
    == market.customers(walks, shops, trade, :shop(spot))
}
