import random
import ./grid { Spot }
import ./market { Shop }
import ./random_play
import ./slow_day
import ./squares { pims_bakery, spot_of }
import ./valley

fn outlook(game: Game, trade: Trade) -> Outlook { of(game, Walks(game.town.land), trade) }

test "a barber goes from too few customers to sustained" {
  var game = Game(:banks)

  // The west bank's seven households are up to four steps away, and the pedlar asks 15.
  expect outlook(game, :barber) == :needs_customers(Plan {
    spot: spot_of(pims_bakery),
    trade: :barber,
    price: 11,
    customers: 7,
  })

  game.build(:lane, valley.ford)
  expect outlook(game, :barber) is :buying_out(_, _, 10)
  game.build(:storefront, 7 * 18 + 7)
  game.build(:storefront, 7 * 18 + 10)
  expect outlook(game, :barber) is :about_to_open(_)

  game.advance()
  expect outlook(game, :barber) == :proving(0)
  for _ in 0..6 { game.advance() }
  expect outlook(game, :barber) == :proving(6)
  game.advance()
  expect outlook(game, :barber) == :sustained

  game.build(:clear, valley.ford)
  expect outlook(game, :barber) is :struggling(_)
}

test "a storefront on the map's last row is expected to open, and does" {
  var game = Game(:meadow)
  game.build(:storefront, 210)
  for lane in [209, 191] { game.build(:lane, lane) }
  for home in [208, 190, 192] { game.build(:cottage, home) }
  expect outlook(game, :baker)
    == :about_to_open(Plan { spot: 210, trade: :baker, price: 12, customers: 3 })
  game.advance()
  expect outlook(game, :baker) == :proving(0)
}

test "empty land has no prospects" { expect outlook(Game(:meadow), :baker) == :no_prospects }

// The slow way: put a newcomer in each of the storefronts at each price, and count its takings.
fn most_taken(town: Town, walks: Walks, trade: Trade, storefronts: [Spot]) -> Int {
  var most = 0
  for spot in storefronts {
    var shops = copy town.shops
    for price in 1..=25 {
      shops[spot] = Shop { trade, price, opened_on: town.day + 1 }
      most = max(most, market.takings(walks, shops, spot))
    }
  }

  most
}

test "each trade's outlook is what its shops take, or what one could" (seed: u64) {
  set_time_limit(120s)
  var rng = random.new(seed), game = random_play.scattered(edit rng)
  for _ in 0..rng.below(20) {
    game.advance()
    random_play.meddle(edit game, edit rng)
  }

  (town, walks) = (game.town, Walks(game.town.land))
  var left = town.vacancies()
  for trade in reverse Trade.all {
    takings = town.shops.filter_map((spot, shop) => if shop.trade == trade {
      market.takings(walks, town.shops, spot)
    } else {
      none
    })

    if_vacant = most_taken(town, walks, trade, left)
    anywhere = most_taken(town, walks, trade, town.land.spots_with(:storefront))
    found = of(game, walks, trade)
    if takings.any(taken => taken >= trade.rent) {
      days = game.progress.streak(trade)
      expect found == if days == 7 { Outlook.sustained } else { :proving(days) }
    } else if takings.max() is some(most) {
      expect found == :struggling(most)
    } else if if_vacant >= trade.rent {
      expect found is :about_to_open(plan) and plan.takings() == if_vacant
      left.retain(spot => spot != found.plan()?.spot)
    } else if anywhere >= trade.rent {
      expect found.plan()?.takings() == anywhere
      expect match slow_day.giving_way(town, trade) {
        some(spot) => found is :buying_out(_, leaving, days_left)
          and leaving.from == spot
          and days_left == max(10 - town.days_waited(trade), 1)
        none => found is :needs_storefront(_)
      }
    } else if anywhere > 0 {
      expect found is :needs_customers(plan) and plan.takings() == anywhere
    } else {
      expect found == :no_prospects
    }
  }
}

test "a baker isn't promised the only storefront, which a barber will take" {
  var game = Game(:meadow)
  for spot in 75..80 {
    game.build(:lane, spot)
    for home in [spot - 18, spot + 18] { game.build(:cottage, home) }
  }

  game.build(:storefront, 74)
  expect outlook(game, :barber) is :about_to_open(_)
  expect outlook(game, :baker) is :needs_storefront(_)
}

test "the trades that are said to be opening soon do open, as planned, and no others" (seed: u64) {
  set_time_limit(120s)
  var rng = random.new(seed), game = random_play.scattered(edit rng)
  for _ in 0..rng.below(4) {
    game.advance()
    random_play.meddle(edit game, edit rng)
  }

  lacking = Trade.all.filter(trade => game.town.spots_of(trade).is_empty())
  var promised = lacking.filter_map(trade => {
    if outlook(game, trade) is :about_to_open(plan) { plan } else { none }
  })

  var town = copy game.town
  for _ in 0..=promised.size {
    before = copy town
    town.advance()

    // An outlook doesn't foresee a closing, which frees a storefront and may leave a trade lacking.
    if before.shops.any((spot, _) => not town.shops.has(spot)) { return }

    firsts = town.shops.filter_map((spot, shop) => {
      if before.spots_of(shop.trade).is_empty() { (shop.trade, spot, shop.price) } else { none }
    })

    expect firsts.first() == promised.pop().map(plan => (plan.trade, plan.spot, plan.price))
  }
}
