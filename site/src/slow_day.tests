// A day's one event, worked out from README.md's "A day" and "Moves and buyouts" by trying each
// shop in each storefront and asking the households. It shares nothing with departure.stet.
import random
import ./grid { Spot }
import ./market { Shop, Shops }
import ./random_play
import ./shopkeeper
import ./town { Town }
import ./trade { Price, Trade }
import ./walks { Walks }

type Event =
  | first_opens(Trade)
  | moves_for_gain(from: Spot, to: Spot, price: Price)
  | moves_for(bidder: Trade, from: Spot, to: Spot, price: Price)
  | sells_to(bidder: Trade, from: Spot)
  | rival_or_nothing

// What the model keeps from day to day. A shop's last move is listed under the day that it opened.
data Memory { waited: Map<Trade, Int> = Map(), moved_on: Map<Int, Int> = Map() }

// The town after the price turns. `empty` leaves out the storefronts that were left today, and
// `dawn` has the shops as the day began.
data Noon {
  walks: Walks,
  shops: Shops,
  dawn: Shops,
  storefronts: List<Spot>,
  empty: List<Spot>,
  day: Int,
}

fn Noon.of(town: Town) -> Noon {
  walks = Walks(town.land)
  var shops = Shops()
  for spot, shop in town.shops {
    seen = town.seen_on_next_turn(walks, spot) else continue
    shops[spot] = Shop { ..shop, price: shopkeeper.next_price(walks, seen, spot, shop) }
  }

  storefronts = town.land.spots_with(:storefront)
  empty = storefronts.filter(spot => not town.shops.has(spot))
  Noon { walks, shops, dawn: town.shops, storefronts, empty, day: town.day + 1 }
}

fn Noon.lacks(self, trade: Trade) -> Bool { not @shops.any((_, shop) => shop.trade == trade) }

fn Noon.could_take(self, trade: Trade, spot: Spot) -> Int {
  var alone = Shops(), most = 0
  for price in 1..=25 {
    alone[spot] = Shop { trade, price, opened_on: @day }
    most = max(most, market.takings(@walks, alone, spot))
  }

  most
}

fn Noon.could_pay(self, trade: Trade, spot: Spot) -> Bool { @could_take(trade, spot) >= trade.rent }

fn Noon.would_take(self, from: Spot, to: Spot, price: Price) -> Int {
  var tried = @shops.filter((spot, _) => spot != from)
  tried[to] = Shop { ..@shops[from], price }
  market.takings(@walks, tried, to)
}

fn best_first(spots: [Spot], takings: fn(Spot) -> Int) -> List<Spot> {
  spots
    .map(spot => (-takings(spot), grid.row(spot), grid.column(spot), spot))
    .sorted()
    .map(it => it.3)
}

// The brief lets no price change by two coins in a day.
fn Noon.price_at(self, from: Spot, to: Spot) -> Price {
  present = @shops[from].price
  var best = present
  for price in 1..=25 {
    if (price - present).abs() == 1
        and (price - @dawn[from].price).abs() < 2
        and @would_take(from, to, price) > @would_take(from, to, best) {
      best = price
    }
  }

  best
}

fn Noon.best_corner(self, from: Spot) -> (Spot, Price)? {
  best = try best_first(@empty, to => @would_take(from, to, @price_at(from, to))).first()
  price = @price_at(from, best)
  if @would_take(from, best, price) >= @shops[from].trade.rent { (best, price) } else { none }
}

fn Noon.answer_to(self, bidder: Trade) -> Event? {
  for from in best_first(@shops.keys(), spot => @could_take(bidder, spot)) {
    if not @could_pay(bidder, from) { break }
    if @best_corner(from) is some((to, price)) { return :moves_for(bidder, from, to, price) }

    rest = @shops.filter((spot, _) => spot != from)
    for spot, shop in rest {
      if shop.trade == @shops[from].trade
          and market.takings(@walks, rest, spot) >= shop.trade.rent {
        return :sells_to(bidder, from)
      }
    }
  }

  none
}

// The storefront of the shop that would give way to this trade, with the town just as it stands.
pub fn giving_way(town: Town, bidder: Trade) -> Spot? {
  match (Noon { ..Noon.of(town), shops: town.shops }).answer_to(bidder) {
    some(:moves_for(_, from, _, _)) | some(:sells_to(_, from)) => from
    else => none
  }
}

fn Noon.event(self, edit memory: Memory) -> Event {
  for trade in Trade.all {
    waits = @lacks(trade) and @storefronts.any(spot => @could_pay(trade, spot))
    memory.waited[trade] = if waits { (memory.waited.get(trade) else 0) + 1 } else { 0 }
  }

  rarest_first = Trade.all.sorted_by(trade => -trade.rent)
  for trade in rarest_first {
    if @lacks(trade) and @empty.any(spot => @could_pay(trade, spot)) { return :first_opens(trade) }
  }

  for trade in rarest_first {
    if memory.waited[trade] < 10 { continue }
    if @storefronts.any(spot => not @shops.has(spot) and @could_pay(trade, spot)) { continue }
    if @answer_to(trade) is some(event) { return event }
  }

  for from in @shops.keys().sorted_by(spot => @shops[spot].opened_on) {
    opened_on = @shops[from].opened_on
    if @day - (memory.moved_on.get(opened_on) else opened_on) < 10 { continue }
    (to, price) = @best_corner(from) else continue
    now = market.takings(@walks, @shops, from)
    if 5 * (@would_take(from, to, price) - now) >= now { return :moves_for_gain(from, to, price) }
  }

  :rival_or_nothing
}

fn standing(shops: Shops) -> List<(Spot, Int, Int)> {
  shops.map((spot, shop) => (spot, shop.opened_on, Int(shop.price))).sorted_by(it => it.1)
}

// Plays a town beside the model, and returns what happened on each day.
fn play(seed: u64) -> List<Event> {
  var rng = random.new(seed), game = random_play.cramped(edit rng)
  var memory = Memory {}, events = List<Event>()
  for _ in 0..60 {
    random_play.grow(edit game, edit rng)
    noon = Noon.of(game.town)
    event = noon.event(edit memory)
    game.advance()

    var expected = copy noon.shops
    match event {
      :first_opens(trade) => {
        spot = game.town.storefront_of(noon.day) else panic("nothing opened")
        expect game.town.shops[spot].trade == trade
        expected[spot] = game.town.shops[spot]
        memory.waited[trade] = 0
      }
      :moves_for_gain(from, to, price) | :moves_for(_, from, to, price) => {
        expected[to] = Shop { ..noon.shops[from], price }
        expected.swap_remove(from)
        memory.moved_on[expected[to].opened_on] = noon.day
      }
      :sells_to(_, from) => _ = expected.swap_remove(from)
      :rival_or_nothing => if shopkeeper.keenest(noon.walks, noon.shops, noon.empty, noon.day)
          is some(plan) {
        expected[plan.spot] = plan.shop(noon.shops, noon.day)
      }
    }

    expect standing(game.town.shops) == standing(expected)
    for trade in Trade.all {
      expect game.town.days_waited(trade) == min(memory.waited[trade], 10)
    }

    events.push(event)
  }

  events
}

test "each day's event, and each trade's wait, is what the slow model finds" (seed: u64) {
  set_time_limit(120s)
  _ = play(seed)
}

test "those random towns have moves for gain, and both kinds of buyout" {
  set_time_limit(120s)
  events = List.filled_by(12, seed => u64(seed)).flat_map(seed => play(seed))
  expect events.any(event => event is :moves_for_gain(_, _, _))
  expect events.any(event => event is :moves_for(_, _, _, _))
  expect events.any(event => event is :sells_to(_, _))
}
