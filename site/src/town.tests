import random
import ./random_play

// Two rows of cottages, each with its own storefront. The water at 40 parts them.
fn two_hamlets() -> Town {
  var town = Town(Land.drawn_as("....~....\nhhhS~Shh.\n++++~+++h\nhhhh~hh.."))
  town.advance()
  town.advance()
  town
}

fn prices(town: Town) -> List<Int> { town.shops.values().map(shop => Int(shop.price)) }

test "one shop opens each day, at the price that takes the most" {
  var town = Town(two_hamlets().land)
  town.advance()
  expect town.shops.keys() == [21]
  town.advance()
  expect town.shops.keys() == [21, 23] and prices(town) == [10, 11]
}

test "two monopolists keep their prices until a bridge starts a price war" {
  var town = two_hamlets()
  for _ in 0..10 { town.advance() }
  expect prices(town) == [10, 11]

  town.build(:lane, 40)
  town.advance()
  expect prices(town) == [9, 10]
  town.advance()
  expect prices(town) == [8, 9]
}

test "a shop closes when it misses its rent a fifth time, and its storefront stays" {
  var town = two_hamlets()
  town.build(:clear, 41)
  for _ in 0..4 { town.advance() }
  expect town.shops[23].missed_on == [2, 3, 4, 5]
  town.advance()
  expect town.shops.keys() == [21] and town.vacancies() == [23]
}

test "a missed rent is held against a shop for ten days" {
  (good_days, is_forgiven) = each((5, false), (6, true))
  var town = two_hamlets()
  for _ in 0..4 { cut_off_for_a_day(edit town) }
  for _ in 0..good_days { town.advance() }
  cut_off_for_a_day(edit town)
  expect town.shops.has(23) == is_forgiven
}

fn cut_off_for_a_day(edit town: Town) {
  town.build(:clear, 41)
  town.advance()
  town.build(:lane, 41)
}

test "clearing a storefront closes its shop, and other work there does nothing" {
  var town = two_hamlets()
  town.build(:cottage, 21)
  expect town == two_hamlets()
  town.build(:clear, 21)
  expect town.shops.keys() == [23] and town.land.at(21) == :grass
}

test "whatever is built, a shop opens on just those days when one could pay its rent" (seed: u64) {
  var rng = random.new(seed), town = two_hamlets()
  for _ in 0..8 {
    for _ in 0..6 {
      town.build(Work.all[rng.below(4)], rng.below(9) + 18 * rng.below(5))
    }

    vacancies = town.vacancies()
    town.advance()

    var older = copy town.shops
    older.retain((_, shop) => shop.opened_on < town.day)
    could_open = shopkeeper.keenest(Walks(town.land), older, vacancies, town.day) is not none
    expect town.shops.size - older.size == if could_open { 1 } else { 0 }
  }
}

test "a shop opens in a storefront in any corner of the map" {
  (storefront, right, down) = each((0, 1, 18), (17, -1, 18), (198, 1, -18), (215, -1, -18))
  var town = Town(Land.drawn_as(""))
  town.build(:storefront, storefront)
  for lane in [right, right + down] { town.build(:lane, storefront + lane) }
  for home in [2 * right, down, 2 * right + down] { town.build(:cottage, storefront + home) }
  town.advance()
  expect town.shops.keys() == [Spot(storefront)] and prices(town) == [12]
}

// Two bakers share the upper street, which could keep a barber. The lower one could also keep a
// sticker seller. Both trades have waited nine days.
fn before_the_bids(lower: Trade) -> Town {
  land = Land.drawn_as(".hhhhh.\nS+++++S\n.hhhhh.\n\nhhhhhhh\n+++++++\nhhhShhh\nh+++++h\n.hhhhh.")
  var shops = Shops(), waits = Waits()
  shops[18] = Shop { trade: :baker, price: 9, opened_on: 1 }
  shops[24] = Shop { trade: :baker, price: 9, opened_on: 2 }
  shops[111] = Shop { trade: lower, price: 9, opened_on: 3 }
  for trade in [Trade.barber, Trade.stickers] { waits[trade] = 9 }
  Town { land, shops, day: 20, waits }
}

test "the rarest bidder goes first, and the next one bids if it's refused" {
  var town = before_the_bids(:baker)
  expect town.advance() == Departure { from: 111, kind: :sells_up(:stickers) }

  // The only bookseller can't be spared, and the upper street's two corners are as good.
  town = before_the_bids(:books)
  expect town.advance() == Departure { from: 18, kind: :sells_up(:barber) }
}

test "a trade doesn't bid on the day that a storefront which would suit it is left" {
  var town = before_the_bids(:books)
  town.shops[111].missed_on = [16, 17, 18, 19]
  expect town.advance() is none and town.shops.keys() == [18, 24]
  town.advance()
  expect town.shops[111].opened_on == 22
}

// The slow way: put every price to the households, and keep the lowest that takes the most.
fn slow_best_price(walks: Walks, shops: Shops, spot: Spot) -> Int {
  var tried = copy shops, best = 1, most = 0
  for price in 1..=25 {
    tried[spot].price = price
    takings = market.takings(walks, tried, spot)
    if takings > most { (best, most) = (price, takings) }
  }

  best
}

test "the shops take turns by age, and each moves a coin toward its best price, unless that stops it paying" (
  seed: u64,
) {
  set_time_limit(120s)
  var rng = random.new(seed), town = copy random_play.scattered(edit rng).town
  for day in 0..15 {
    // New homes and lanes move the best prices, which is when a shop may have far to go.
    if day >= 10 {
      for _ in 0..20 { town.build(Work.all[rng.below(4)], rng.below(216)) }
    }

    walks = Walks(town.land)
    var expected = copy town.shops
    leaving = town.advance()
    expected.retain((spot, _) => town.shops.has(spot) or leaving?.from == spot)
    for spot in expected.keys().sorted_by(spot => expected[spot].opened_on) {
      wanted = slow_best_price(walks, expected, spot)
      var moved = copy expected
      moved[spot].price += (wanted - expected[spot].price).clamp(-1, 1)
      rent = expected[spot].trade.rent
      if market.takings(walks, expected, spot) < rent
          or market.takings(walks, moved, spot) >= rent {
        expected = moved
      }

      // A shop that sells up has had its turn, but shows no price.
      now = town.storefront_of(expected[spot].opened_on) else continue
      if now == spot {
        expect town.shops[now].price == expected[spot].price
      } else {
        // One that moves asks its new corner's price, which slow_day.tests works out.
        expect town.shops[now].price == leaving?.to()?.price
        expect (town.shops[now].price - expected[spot].price).abs() <= 1
      }
    }
  }
}
