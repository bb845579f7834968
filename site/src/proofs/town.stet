// Why a day keeps its rules, whoever closes or leaves.
part of town

// The shops that closed had no part in anyone's turn.
proof fn turn_stands(walks: Walks, before: Shops, still_open: Shops, adjusted: Shops, spot: Spot) {
  require every other: Spot {
    if still_open.get(other) is some(shop) {
      before.get(other) is some(was)
        and is_same_shop(shop, was)
        and shop.price == was.price
        and adjusted.has(other)
    } else {
      not adjusted.has(other)
    }
  }

  require took_its_turn(walks, still_open, adjusted, spot)
  require did_itself_no_harm(walks, still_open, adjusted, spot)
  claim took_its_turn(walks, before, adjusted, spot)
  claim did_itself_no_harm(walks, before, adjusted, spot)

  prove every seen: Shops {
    every date: Int {
      if is_seen_on_turn(seen, still_open, adjusted, date) {
        is_seen_on_turn(seen, before, adjusted, date)
      }
    }
  }
}

// A shop that has moved covers its rent, and so does a rival of one that has sold up.
proof fn trade_goes_on(midday: Midday, after: Shops, leaving: Departure) {
  spec walks = midday.walks
  spec before = midday.shops

  require midday.is_sound(leaving) and has_left(before, after, leaving, midday.day)

  claim if leaving.to() is some(corner) {
    pays_its_way(walks, after, corner.spot)
      and corner.price <= before[leaving.from].trade.pedlar_price
  }

  claim any spot, shop in after {
    shop.trade == before[leaving.from].trade and pays_its_way(walks, after, spot)
  }

  if leaving.to() is some(corner) {
    spec moved = Shop { ..before[leaving.from], price: corner.price }
    market.takings_come_true(walks, before, after, leaving.from, moved, corner.spot)
  } else {
    prove every spot, rival in after {
      market.customers(walks, after, rival.trade, :shop(spot)) * rival.price
        == market.would_take(walks, before, leaving.from, before[spot], spot)
    } by {
      market.takings_come_true(walks, before, after, leaving.from, before[spot], spot)
    }
  }
}

// Each shop after a departure is one of yesterday's.
proof fn nobody_changes(
  yesterday: Shops,
  before: Shops,
  after: Shops,
  leaving: Departure,
  today: Int,
) {
  require market.is_oldest_first(yesterday)
    and every _, shop in yesterday { shop.opened_on < today }
  require every spot, shop in before { yesterday.get(spot) is some(was) and is_a_day_on(shop, was) }
  require has_left(before, after, leaving, today)
  require if leaving.to() is some(corner) {
    was = yesterday[leaving.from]
    not before.has(corner.spot) and was.price - 1 <= corner.price <= was.price + 1
  }

  claim every _, shop in after { shop.opened_on < today }
  claim every spot, shop in after {
    every from, was in yesterday {
      was.opened_on != shop.opened_on
        or (is_a_day_on(shop, was) and (from == spot or spot == leaving.to()?.spot))
    }
  }
}
