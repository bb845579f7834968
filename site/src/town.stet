// The town, and the only two things that change it: the player's work, and the passing of a day.
import json { Json }
import ./departure { Departure, Midday, Wait, Waits }
import ./grid { Spot }
import ./land { Land, Work }
import ./market { Shop, Shops }
import ./shopkeeper
import ./trade { Price, Trade }
import ./walks { Walks }

part proofs/town

// A shop closes when it has missed its rent this many times in the days that a landlord remembers.
pub const fatal_misses = 5
pub const days_remembered = 10

pub type Town {
  pub readonly land: Land,
  pub readonly shops: Shops,
  pub readonly day: Int,
  waits: Waits = Map(),
}
  claim every spot, _ in @shops { @land.tiles[spot] == :storefront }
  // Ties, names, turns and the chart's lines all go by the day on which a shop opened.
  claim market.is_oldest_first(@shops)
  claim every _, shop in @shops { shop.opened_on <= @day }
  // Not even a monopoly asks more than the pedlar, whose price is the top of the chart.
  claim every _, shop in @shops { shop.price <= shop.trade.pedlar_price }

pub Town is Json

pub fn Town.new(take land: Land) -> Town {
  claim result.shops.size == 0
    and result.waits.size == 0
    and result.day == 0
    and identical(result.land, land)

  Town { land, shops: Shops(), day: 0 }
}

pub fn Town.vacancies(self) -> List<Spot> {
  claim every spot: Spot {
    result.has(spot) == (@land.tiles[spot] == :storefront and not @shops.has(spot))
  }

  @land.spots_with(:storefront).filter(spot => not @shops.has(spot))
}

pub fn Town.days_waited(self, trade: Trade) -> Wait { @waits.get(trade) else 0 }

// The storefronts of a trade's shops, oldest first.
pub fn Town.spots_of(self, trade: Trade) -> List<Spot> {
  @shops.keys().filter(spot => @shops[spot].trade == trade)
}

// Where the shop that opened on this day stands now, if it still does.
pub fn Town.storefront_of(self, opened_on: Int) -> Spot? {
  @shops.keys().first_where(spot => @shops[spot].opened_on == opened_on)
}

// Does nothing if that work can't be done there. Clearing a storefront turns its shop out.
pub fn Town.build(edit self, work: Work, spot: Spot) {
  // The player can't open a shop, choose its trade or set its price.
  claim every square, shop in @shops { old @shops.get(square) == shop }
  claim every square, shop in old @shops { square == spot or @shops.get(square) == shop }

  // Only that square changes, and its shop only goes if the storefront is cleared.
  claim @day == old @day and identical(@waits, old @waits)
  claim @land.tiles == old @land.tiles.with_item_at(
    spot,
    land.outcome(work, old @land.tiles[spot]) else old @land.tiles[spot],
  )
  claim @shops.has(spot) == (old @shops.has(spot) and work != :clear)

  tile = land.outcome(work, @land.at(spot)) else return
  @shops.retain((square, _) => square != spot)
  @land.tiles[spot] = tile
}

// The town as `build` would leave it. A claim can't edit, so a caller's claims use this.
pub fn Town.after_work(self, work: Work, spot: Spot) -> Town {
  var town = copy self
  town.build(work, spot)
  town
}

// One turn. Shops that can't go on close, and the rest adjust their prices. Then one may open, or
// else one may leave its storefront, and that's the result.
pub fn Town.advance(edit self) -> ignorable Departure? {
  spec measured = Walks(old @land)
  spec traded = old @after_trading(measured)

  // 1. The brief's rules.

  // A shop opens, or moves in, only if the households that now choose it pay its whole rent.
  claim every spot, _ in @shops {
    if not old @shops.has(spot) { pays_its_way(measured, @shops, spot) }
  }

  // A shop's price changes by one coin at most, whether it moves or not. It's known by its date,
  // and keeps its trade and its color.
  claim every _, shop in @shops {
    every _, before in old @shops {
      if before.opened_on == shop.opened_on { is_a_day_on(shop, before) }
    }
  }

  // 2. The rest of the day, which the brief leaves open. It starts with `after_trading`, whose
  // claims give the rules of closings and price turns.

  // One day passes, and nothing is built.
  claim @day == old @day + 1 and @land == old @land

  // Who leaves is by the rules of moves and buyouts.
  claim (old @next_midday(measured)).is_due(result)

  // That's the only event of its day. Otherwise every shop stays put, and one may open.
  claim if result is some(leaving) {
    has_left(traded, @shops, leaving, @day)
  } else {
    are_established(traded, @shops, @day)
  }

  // Unless a shop leaves, no empty storefront is passed over, for any trade that could cover its
  // rent there.
  claim result is not none or every spot: Spot {
    if @land.tiles[spot] == :storefront and not old @shops.has(spot) {
      had_its_chance(measured, traded, @shops, spot, @day)
    }
  }

  // A newcomer's record is clean.
  claim every _, shop in @shops {
    shop.opened_on < @day or (shop.missed_on.is_empty() and shop.moved_on is none)
  }

  // A trade's wait counts the day only if it's still lacking, and could have covered its rent.
  claim every trade: Trade {
    @days_waited(trade)
      == if departure.is_wanted(measured, @shops, @land.spots_with(:storefront), trade, @day) {
        min(old @days_waited(trade) + 1, departure.days_to_bid)
      } else {
        0
      }
  }

  // 3. What follows from those. These add no rule, but would catch one that was changed for the
  // worse.

  // A storefront never changes hands overnight.
  claim every spot, shop in @shops {
    if old @shops.get(spot) is some(before) { is_same_shop(shop, before) }
  }

  // A shop in a storefront that was empty has moved there, or else is dated today. No two shops
  // share a date, so there's at most one newcomer.
  claim every spot, shop in @shops {
    old @shops.has(spot)
      or result?.to()?.spot == spot
      or (result is none and shop.opened_on == @day)
  }

  // A sale is the only way that a day ends a shop that pays.
  claim every spot, before in old @shops {
    ends_in = if result is some(leaving) and leaving.from == spot {
      leaving.to()?.spot
    } else {
      some(spot)
    }

    if market.covers_rent(measured, old @shops, spot) and ends_in is some(now) {
      @shops.get(now) is some(shop) and is_same_shop(shop, before)
    }
  }

  // The trade of a shop that leaves, sold or not, still has one that covers its rent.
  claim if result is some(leaving) {
    old @shops.get(leaving.from) is some(left) and any spot, shop in @shops {
      shop.trade == left.trade and pays_its_way(measured, @shops, spot)
    }
  }

  // The shop that leaves is the one that was foretold.
  claim result == old @next_departure(measured)

  walks = Walks(@land)
  midday = @next_midday(walks)
  event = midday.departure()
  evening = match event {
    some(leaving) => after_departure(midday.shops, leaving, midday.day)
    none => with_newcomer(walks, midday.shops, midday.vacancies, midday.day)
  }

  if event is some(leaving) {
    proof trade_goes_on(midday, evening, leaving)
    proof nobody_changes(@shops, midday.shops, evening, leaving, midday.day)
  }

  prove every from, before in @shops {
    every spot, other in @shops { from == spot or before.opened_on != other.opened_on }
  }

  @waits = midday.waits_after(evening)
  @day += 1
  @shops = evening
  event
}

// The town as `advance` would leave it, for a caller's claims.
pub fn Town.after_a_day(self) -> Town {
  var town = copy self
  town.advance()
  town
}

// Who will leave a storefront tomorrow, if nothing is built first.
pub fn Town.next_departure(self, walks: Walks) -> Departure? { @next_midday(walks).departure() }

fn Town.next_midday(self, walks: Walks) -> Midday { Midday(self, walks, @after_trading(walks)) }

// The shops after the coming day's closings and price turns.
fn Town.after_trading(self, walks: Walks) -> Shops {
  claim market.is_oldest_first(result)
  claim every spot, shop in result {
    @shops.get(spot) is some(before)
      and is_same_shop(shop, before)
      and shop.moved_on == before.moved_on
      and before.price - 1 <= shop.price <= before.price + 1
      and shop.price <= shop.trade.pedlar_price
  }

  // That coin is toward its best price, given what the older shops have just done. It stays put
  // only if it's there already, or would go from covering its rent to missing it.
  claim every spot, _ in result { took_its_turn(walks, @shops, result, spot) }

  // A shop's own change of price never takes it from covering its rent to missing it.
  claim every spot, _ in result { did_itself_no_harm(walks, @shops, result, spot) }

  // A shop that's paying its way is never closed.
  claim every spot, _ in @shops {
    if market.covers_rent(walks, @shops, spot) { result.has(spot) }
  }

  // Any other closes on its fifth recent miss, and no sooner.
  claim every spot, before in @shops {
    is_judged_fairly(before, market.covers_rent(walks, @shops, spot), @day, result.get(spot))
  }

  still_open = survivors(walks, @shops, @day)
  adjusted = repriced(walks, still_open)
  prove every spot, _ in still_open {
    took_its_turn(walks, @shops, adjusted, spot)
      and did_itself_no_harm(walks, @shops, adjusted, spot)
  } by {
    turn_stands(walks, @shops, still_open, adjusted, spot)
  }

  adjusted
}

// A shop that moves keeps its place in the order of age.
fn after_departure(shops: Shops, leaving: Departure, day: Int) -> Shops {
  proved require market.is_oldest_first(shops) and shops.has(leaving.from)
  proved require leaving.to() is not some(corner) or not shops.has(corner.spot)
  claim market.is_oldest_first(result) and has_left(shops, result, leaving, day)

  var after = Shops()
  for spot, shop in shops {
    invariant every square: Spot {
      if leaving.to() is some(corner) and square == corner.spot {
        if _rest.has(leaving.from) {
          not after.has(square)
        } else {
          after.get(square) == Shop { ..shops[leaving.from], price: corner.price, moved_on: day }
        }
      } else if square == leaving.from or _rest.has(square) {
        not after.has(square)
      } else {
        after.get(square) == shops.get(square)
      }
    }

    invariant market.is_oldest_first(after)
    invariant every _, done in after {
      every next, other in shops {
        if _rest.has(next) { done.opened_on < other.opened_on }
      }
    }

    if spot != leaving.from {
      after[spot] = shop
    } else if leaving.to() is some(corner) {
      after[corner.spot] = Shop { ..shop, price: corner.price, moved_on: day }
    }
  }

  after
}

// The shops of its trade as the one in this storefront will find them on its next turn, if nothing
// is built first. It's none if that shop closes before then.
pub fn Town.seen_on_next_turn(self, walks: Walks, spot: Spot) -> Shops? {
  shop = @shops[spot]
  var of_its_trade = copy @shops
  of_its_trade.retain((_, other) => other.trade == shop.trade)
  still_open = survivors(walks, of_its_trade, @day)
  if not still_open.has(spot) { return none }

  var seen = repriced(walks, still_open)
  for storefront, other in still_open {
    if other.opened_on >= shop.opened_on { seen[storefront] = other }
  }

  seen
}

// The date and the color also give a shopkeeper's name.
spec fn is_same_shop(one: Shop, other: Shop) -> Bool {
  one.trade == other.trade and one.opened_on == other.opened_on and one.color == other.color
}

spec fn is_a_day_on(shop: Shop, before: Shop) -> Bool {
  is_same_shop(shop, before) and before.price - 1 <= shop.price <= before.price + 1
}

spec fn pays_its_way(walks: Walks, shops: Shops, spot: Spot) -> Bool {
  shops.get(spot) is some(shop)
    and market.customers(walks, shops, shop.trade, :shop(spot)) * shop.price >= shop.trade.rent
}

// Nothing changes but where that one shop is, its price, and the date of its last move.
spec fn has_left(before: Shops, after: Shops, leaving: Departure, today: Int) -> Bool {
  before.get(leaving.from) is some(was)
    and not after.has(leaving.from)
    and (leaving.to() is not some(corner)
      or after.get(corner.spot) == Shop { ..was, price: corner.price, moved_on: today })
    and (every spot, shop in after { spot == leaving.to()?.spot or before.get(spot) == shop })
    and every spot, _ in before { spot == leaving.from or after.has(spot) }
}

// On its turn, a shop sees those that stay open, and only the older ones have their new prices.
spec fn is_seen_on_turn(seen: Shops, before: Shops, after: Shops, opened_on: Int) -> Bool {
  every spot: Spot {
    if before.get(spot) is some(was) and after.get(spot) is some(now) {
      seen.get(spot) is some(shop)
        and is_same_shop(shop, was)
        and shop.price == if was.opened_on < opened_on { now.price } else { was.price }
    } else {
      not seen.has(spot)
    }
  }
}

spec fn took_its_turn(walks: Walks, before: Shops, after: Shops, spot: Spot) -> Bool {
  before.get(spot) is some(was) and after.get(spot) is some(now) and any seen: Shops {
    is_seen_on_turn(seen, before, after, was.opened_on)
      and shopkeeper.is_next_price(
        walks, seen, spot, was.trade, was.opened_on, was.price, now.price,
      )
  }
}

// `left` is how the shop leaves things for the next one, so only its own price differs from `seen`.
spec fn did_itself_no_harm(walks: Walks, before: Shops, after: Shops, spot: Spot) -> Bool {
  before.get(spot) is some(was) and any seen: Shops {
    is_seen_on_turn(seen, before, after, was.opened_on) and any left: Shops {
      is_seen_on_turn(left, before, after, was.opened_on + 1)
        and keeps_paying(walks, seen, left, spot)
    }
  }
}

spec fn keeps_paying(walks: Walks, before: Shops, after: Shops, spot: Spot) -> Bool {
  opaque

  if market.covers_rent(walks, before, spot) { market.covers_rent(walks, after, spot) }
}

// `after` is the shop once the day is over, or none if it has closed.
spec fn is_judged_fairly(before: Shop, has_paid: Bool, today: Int, after: Shop?) -> Bool {
  recent = before.missed_on.filter(day => day > today - days_remembered)
  if after is some(shop) {
    (has_paid and shop.missed_on == recent)
      or (not has_paid and recent.size + 1 < fatal_misses and shop.missed_on == recent + [today])
  } else {
    not has_paid and recent.size + 1 >= fatal_misses
  }
}

// Whether `rivals` has just those of the shops that opened before today.
spec fn are_established(rivals: Shops, shops: Shops, today: Int) -> Bool {
  (every spot, rival in rivals { shops.get(spot) == rival and rival.opened_on < today })
    and every spot, shop in shops { shop.opened_on == today or rivals.has(spot) }
}

// Either nobody could cover the rent in this storefront against these rivals, or someone with as
// good a right has opened today, here or elsewhere.
spec fn had_its_chance(
  walks: Walks,
  rivals: Shops,
  shops: Shops,
  vacancy: Spot,
  today: Int,
) -> Bool {
  every trade: Trade {
    every price: Price {
      takings = price * market.would_draw(walks, rivals, vacancy, trade, price, today)
      takings < trade.rent or any spot, shop in shops {
        taken = market.customers(walks, shops, shop.trade, :shop(spot)) * shop.price
        shop.opened_on == today
          and shopkeeper.may_go_before(rivals, shop.trade, taken, trade, takings)
      }
    }
  }
}

// Each shop counts the day's takings, and those that have missed the rent too often are left out.
fn survivors(walks: Walks, shops: Shops, today: Int) -> Shops {
  proved require market.is_oldest_first(shops)
  claim market.is_oldest_first(result)
  claim every spot, shop in result {
    shops.get(spot) is some(before)
      and is_same_shop(shop, before)
      and shop.price == before.price
      and shop.moved_on == before.moved_on
  }

  claim every spot, before in shops {
    is_judged_fairly(before, market.covers_rent(walks, shops, spot), today, result.get(spot))
  }

  var open = Shops()
  for spot, shop in shops {
    invariant every done, before in shops {
      _rest.has(done)
        or is_judged_fairly(before, market.covers_rent(walks, shops, done), today, open.get(done))
    }

    invariant market.is_oldest_first(open)
    invariant every done, _ in open { not _rest.has(done) }
    invariant every _, done in open {
      every next, _ in shops {
        if _rest.has(next) { done.opened_on < shops[next].opened_on }
      }
    }

    has_paid = market.covers_rent(walks, shops, spot)
    var missed_on = shop.missed_on.filter(day => day > today - days_remembered)
    if not has_paid { missed_on.push(today) }
    prove is_judged_fairly(
      shop,
      has_paid,
      today,
      if has_paid or missed_on.size < fatal_misses { Shop { ..shop, missed_on } } else { none },
    )
    if has_paid or missed_on.size < fatal_misses { open[spot] = Shop { ..shop, missed_on } }
  }

  open
}

// The shops take turns, oldest first, so each sees the prices that were changed before its own.
fn repriced(walks: Walks, shops: Shops) -> Shops {
  proved require market.is_oldest_first(shops)
  claim market.is_oldest_first(result)
  claim every spot, shop in result {
    shops.get(spot) is some(before)
      and is_same_shop(shop, before)
      and shop.missed_on == before.missed_on
      and shop.moved_on == before.moved_on
      and before.price - 1 <= shop.price <= before.price + 1
      and shop.price <= max(before.price, shop.trade.pedlar_price)
  }

  claim every spot, _ in shops { took_its_turn(walks, shops, result, spot) }
  claim every spot, _ in shops { did_itself_no_harm(walks, shops, result, spot) }

  var latest = copy shops
  for spot, shop in shops {
    invariant every other, was in shops {
      latest.get(other) is some(now)
        and is_same_shop(now, was)
        and if _rest.has(other) {
          now.price == was.price
        } else {
          took_its_turn(walks, shops, latest, other)
            and did_itself_no_harm(walks, shops, latest, other)
        }
    }

    invariant every done, was in shops {
      every next, other in shops {
        _rest.has(done) or not _rest.has(next) or was.opened_on < other.opened_on
      }
    }

    invariant latest.size == shops.size
    invariant every i in 0..shops.size {
      latest.key_at(i) == shops.key_at(i)
        and latest.value_at(i).opened_on == shops.value_at(i).opened_on
    }

    spec seen = latest
    latest[spot] = Shop { ..shop, price: shopkeeper.next_price(walks, latest, spot, shop) }
    prove is_seen_on_turn(seen, shops, latest, shop.opened_on)
    prove took_its_turn(walks, shops, latest, spot)

    // The customers that it counted on are those that it has, before its turn and after.
    proof market.forecast_comes_true(walks, seen, seen, spot, seen[spot])
    proof market.forecast_comes_true(walks, seen, latest, spot, latest[spot])
    prove keeps_paying(walks, seen, latest, spot)
    prove is_seen_on_turn(latest, shops, latest, shop.opened_on + 1)
    prove did_itself_no_harm(walks, shops, latest, spot)

    // This turn changes nothing that an older shop saw or left.
    prove every earlier: Shops {
      every date: Int {
        if date <= shop.opened_on and is_seen_on_turn(earlier, shops, seen, date) {
          is_seen_on_turn(earlier, shops, latest, date)
        }
      }
    }
  }

  latest
}

// The keenest shopkeeper opens, and gets just the customers who were planned for.
fn with_newcomer(walks: Walks, shops: Shops, vacancies: [Spot], day: Int) -> Shops {
  proved require market.is_oldest_first(shops)
  proved require every spot, shop in shops { shop.opened_on < day and not vacancies.has(spot) }
  claim market.is_oldest_first(result)
  claim every spot, shop in result {
    shops.get(spot) == shop
      or (vacancies.has(spot)
        and shop.opened_on == day
        and shop.missed_on.is_empty()
        and shop.moved_on is none
        and shop.price <= shop.trade.pedlar_price
        and market.customers(walks, result, shop.trade, :shop(spot)) * shop.price
          >= shop.trade.rent)
  }

  claim every spot, _ in shops { result.has(spot) }
  claim are_established(shops, result, day)
  claim every spot in vacancies { had_its_chance(walks, shops, result, spot, day) }

  plan = shopkeeper.keenest(walks, shops, vacancies, day) else return shops
  var opened = copy shops
  opened[plan.spot] = plan.shop(shops, day)
  proof market.forecast_comes_true(walks, shops, opened, plan.spot, opened[plan.spot])
  opened
}
