import random
import ./land { Land }

// Six cottages stand 2, 2, 3, 3, 4 and 4 steps from the storefront at 18. The one at 24 is at the
// street's other end.
fn street() -> Walks { Walks(Land.drawn_as("..hhh..\nS+++++S\n..hhh..")) }

test "a monopolist charges all that the furthest customer will bear" {
  expect best_plan(street(), Shops(), 18, :baker, 1)
    == Plan { spot: 18, trade: :baker, price: 10, customers: 6 }
}

test "a newcomer has to undercut where an older shop need only match" {
  var shops = Shops()
  shops[24] = Shop { trade: :baker, price: 10, opened_on: 5 }
  expect best_plan(street(), shops, 18, :baker, 1).price == 8
  expect best_plan(street(), shops, 18, :baker, 9).price == 7
}

test "nobody opens without enough customers" {
  expect keenest(Walks(Land.drawn_as("S++\n.hh")), Shops(), [0], 1) is none
}

test "a trade that the town lacks goes first, and then a rival" {
  walks = Walks(Land.drawn_as(".hhhhh.\nS+++++S\n.hhhhh."))
  expect keenest(walks, Shops(), [18], 1)?.trade == :barber
  var shops = Shops()
  shops[24] = Shop { trade: :barber, price: 10, opened_on: 1 }
  expect keenest(walks, shops, [18], 2)?.trade == :baker
}

test "the better corner is chosen" {
  walks = Walks(Land.drawn_as("....hhh\nS++++++S"))
  expect keenest(walks, Shops(), [18, 25], 1)?.spot == 25
}

test "eight rivals have eight colors" {
  var shops = Shops()
  for spot in 0..8 {
    shops[spot] = Plan { spot, trade: :florist, price: 1, customers: 0 }.shop(shops, spot)
  }

  expect Set.of(shops.values().map(shop => shop.color)).size == 8
}

type SmallPrice = Int where 1 <= it <= 15

test "a plan is what trying every price on real households finds" (
  west: SmallPrice,
  north: SmallPrice,
) {
  age = each(0, 2, 4)
  walks = Walks(Land.drawn_as(".hhSh.hh.\nS+++++++S\n.hh+hhh..\n..h+h...h"))
  var shops = Shops()
  shops[18] = Shop { trade: :baker, price: west, opened_on: 1 }
  shops[3] = Shop { trade: :baker, price: north, opened_on: 3 }
  plan = best_plan(walks, shops, 26, :baker, age)

  for price in 1..=20 {
    shops[26] = Shop { trade: :baker, price, opened_on: age }
    taken = market.takings(walks, shops, 26)
    expect taken <= plan.takings()
    if price == plan.price { expect taken == plan.takings() }
  }
}

// 667 is 1.1117 times a telescope maker's rent, and 100 is 1.1111 times a barber's.
test "the rival who covers the rent more times over goes first, however slim the lead" {
  var shops = Shops()
  shops[0] = Shop { trade: :barber, price: 14, opened_on: 1 }
  shops[1] = Shop { trade: :telescopes, price: 24, opened_on: 2 }
  barber = Plan { spot: 2, trade: :barber, price: 10, customers: 10 }
  telescopes = Plan { spot: 3, trade: :telescopes, price: 23, customers: 29 }
  expect goes_before(shops, telescopes, barber) and not goes_before(shops, barber, telescopes)
}

test "of two corners that are as good as each other, the first is chosen" {
  expect keenest(street(), Shops(), [18, 24], 1)?.spot == 18
}

test "a newcomer only shares a rival's color if seven others are as near" (seed: u64) {
  var rng = random.new(seed), shops = Shops()
  for day in 0..30 {
    (spot, trade) = (rng.below(216), Trade.all[rng.below(2)])
    _ = shops.swap_remove(spot)
    newcomer = Plan { spot, trade, price: 1, customers: 0 }.shop(shops, day)
    rivals = shops.filter_map((other, shop) => {
      away = (other % 18 - spot % 18).abs() + (other / 18 - spot / 18).abs()
      if shop.trade == trade { (away, shop.color) } else { none }
    })

    for (away, color) in rivals {
      expect color != newcomer.color or rivals.count(rival => rival.0 <= away) > 7
    }

    shops[spot] = newcomer
  }
}
