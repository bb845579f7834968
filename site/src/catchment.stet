// Who shops where, in the form that the map draws.
import ./grid { Spot }
import ./land { Land }
import ./market { Shop, Shops }
import ./trade { Trade }
import ./walks { Walks }

// `homes` are the shop's customers. `area` also has the lanes and the grass from which a household
// would choose it.
pub data Catchment { key spot: Spot, shop: Shop, homes: List<Spot>, area: List<Spot> }

pub fn all_of(land: Land, walks: Walks, shops: Shops, trade: Trade) -> List<Catchment> {
  var found = Map<Spot, Catchment>()
  for spot, shop in shops {
    if shop.trade == trade {
      found[spot] = Catchment { spot, shop, homes: [], area: [spot] }
    }
  }

  for spot in 0..grid.size {
    if found.has(spot) or land.at(spot) is :water | :bridge | :woods | :rocks { continue }
    :shop(chosen) = market.best_offer(walks, shops, trade, spot).seller else continue
    found[chosen].area.push(spot)
    if land.at(spot) == :cottage { found[chosen].homes.push(spot) }
  }

  found.values()
}
