// The storefronts are at 0 and 6. The cottages at 19 to 23 are 1 to 5 steps from the first, and 5
// to 1 from the second. The cottage at 54 has no lane.
fn street() -> Walks { Walks(Land.drawn_as("S+++++S\n.hhhhh.\n\nh")) }

fn bakers(west: Price, east: Price) -> Shops {
  var shops = Shops()
  shops[0] = Shop { trade: :baker, price: west, opened_on: 2 }
  shops[6] = Shop { trade: :baker, price: east, opened_on: 1 }
  shops
}

test "a household walks further only for a price that makes up for it" {
  expect best_offer(street(), bakers(9, 8), :baker, 20)
    == Offer { seller: :shop(0), price: 9, walk: 2 }
  expect best_offer(street(), bakers(9, 6), :baker, 20)
    == Offer { seller: :shop(6), price: 6, walk: 4 }
}

test "in a tie the older shop keeps the customer, and any shop beats the pedlar" {
  expect best_offer(street(), bakers(8, 8), :baker, 21).seller == :shop(6)
  expect best_offer(street(), bakers(12, 14), :baker, 20).seller == :shop(0)
  expect best_offer(street(), bakers(13, 14), :baker, 20).seller == :pedlar
}

test "the pedlar serves a cottage with no lane, and a trade with no shop" {
  counts = shares(street(), bakers(8, 8), :baker)
  expect (counts[:shop(0)], counts[:shop(6)], counts[:pedlar]) == (2, 3, 1)
  expect shares(street(), bakers(8, 8), :barber).values() == [6]
}

test "takings that equal the rent cover it" {
  expect takings(street(), bakers(10, 11), 0) == 30 and covers_rent(street(), bakers(10, 11), 0)
  expect takings(street(), bakers(10, 11), 6) == 22 and not covers_rent(street(), bakers(10, 11), 6)
}
