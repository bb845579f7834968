import test_tabs { css, open_tab }
import ./blueprints
import ./game { Game }
import ./playing { bridge_the_ford, click_square, open_paused, pass_days, store_game, texts }
import ./squares { Square, pims_bakery, spot_at, yaras_bakery }

with test_tabs

test "roofs, shoppers and price tags follow the price war" {
  tab = open_paused()
  expect texts(tab, ".price") == ["10", "9"] and tab.count(css(".short")) == 0
  expect (tab.count(css(".cottage.tint-0")), tab.count(css(".cottage.tint-3"))) == (7, 4)
  expect (tab.count(css(".tint-0 .shopper")), tab.count(css(".tint-3 .shopper"))) == (7, 4)

  // Three coins off makes up for the two steps over the bridge, so the whole west bank crosses.
  bridge_the_ford(tab)
  pass_days(tab, 2)
  expect texts(tab, ".price") == ["10", "7"] and tab.count(css(".tint-0 .short")) == 1
  expect (tab.count(css(".cottage.tint-0")), tab.count(css(".cottage.tint-3"))) == (0, 11)
}

test "a catchment covers its own bank's lanes and what's beside them" {
  tab = open_paused()
  outline = tab.attribute(css(".catchment.tint-0 .wash"), "d") else ""
  expect outline.starts_with("M264 264h48v48h-48z") and outline.ends_with("M408 360h0")
}

test "a trade with no shop shows the one that it could have, on the ground alone" {
  tab = open_paused()
  tab.click("Barber")
  expect texts(tab, ".imagined .price") == ["11"] and tab.count(css(".catchment.imagined")) == 1
  expect tab.count(css(".cottage.untinted")) == 11
  expect tab.count(css(".shopper")) == 0
}

test "a cottage is marked until a lane reaches it" {
  tab = open_paused()
  tab.click("Cottage")
  click_square(tab, (8, 9))
  expect tab.count(css(".cut-off")) == 1
  tab.click("Lane")
  click_square(tab, (8, 8))
  expect tab.count(css(".cut-off")) == 0
}

test "a shop that takes exactly its rent has no warning" {
  tab = open_paused()
  bridge_the_ford(tab)
  pass_days(tab, 8)
  tab.click("Barber")
  expect texts(tab, ".market td")[..4] == ["Bram", "9", "10", "90"]
  expect tab.count(css(".short, .market .behind")) == 0
}

// The Isles' last two squares of land are (14, 12) and (15, 12). Each of the three cottages is two
// steps from the storefront, so the baker asks 12 and needs them all.
fn far_corner() -> Game {
  var game = Game(:isles)
  game.build(:storefront, spot_at(14, 12))
  blueprints.build_all(edit game, :lane, [(14, 11), (15, 11)])
  blueprints.build_all(edit game, :cottage, [(15, 10), (16, 11), (15, 12)])
  game.advance()
  game
}

test "the roofs, the table and the warning agree in the map's far corner" {
  tab = open_paused(far_corner())
  expect texts(tab, ".market td")[4..8] == ["Bea", "12", "3", "36"]
  expect tab.count(css(".cottage.tint-3")) == 3 and tab.count(css(".tint-3 .shopper")) == 3
  expect texts(tab, ".tint-3 .price") == ["12"] and tab.count(css(".short, .behind")) == 0

  tab.click("Clear")
  click_square(tab, (15, 12))
  expect tab.count(css(".cottage.tint-3")) == 2 and tab.count(css(".tint-3 .short")) == 1
  expect texts(tab, ".market .behind") == ["24"]
}

test "the details and the chart's line go with a shop that moves, and Undo brings them back" {
  tab = open_paused(blueprints.street(12))
  tab.click("Storefront")
  click_square(tab, (5, 7))
  click_square(tab, yaras_bakery)
  expect texts(tab, ".thought") == ["“I'd take more on another corner. I'm moving tomorrow.”"]

  pass_days(tab, 1)
  expect texts(tab, ".inspector :is(h2, dt)")[..2] == ["Yara the baker", "7 homes at 8 coins"]
  expect tab.attribute(css(".inspected"), "transform") == "translate(216 312)"
  expect texts(tab, ".trade small")[0] == "Sustained"
  expect texts(tab, ".news li > span")[0]
    == "Yara the baker moves to a better corner, asking 8 coins."
  expect tab.count(css(".trace")) == 1 and tab.count(css(".trace .closed")) == 0
  points = tab.attribute(css(".trace polyline"), "points") else ""
  expect points.starts_with("42,33 51,33") and points.ends_with("123,33 132,38")

  tab.click("Undo")
  expect texts(tab, ".inspector h2") == ["Yara the baker"]
  expect tab.attribute(css(".inspected"), "transform") == "translate(24 264)"
}

// In the first town the move changes the price, and in the second the day's turn does. In the third
// the move undoes the turn.
test "on the day of a move, the tag, the details, the table, the chart and the gazette agree" {
  var game = blueprints.street(12)
  (cottages, storefront, homes, price): (List<Square>, Square, Int, Int) = each(
    ([(9, 7)], (4, 7), 7, 8),
    ([(7, 7), (11, 5), (11, 7)], (5, 7), 8, 8),
    ([(7, 7)], (6, 7), 8, 9),
  )
  blueprints.build_all(edit game, :cottage, cottages)
  blueprints.build_all(edit game, :storefront, [storefront])
  tab = open_paused(game)
  click_square(tab, yaras_bakery)
  expect texts(tab, ".price-tag .price") == ["9"]
  expect texts(tab, ".thought") == ["“I'd take more on another corner. I'm moving tomorrow.”"]

  pass_days(tab, 1)
  expect texts(tab, ".price-tag .price") == ["{price}"]
  expect texts(tab, ".inspector dt")[0] == "{homes} homes at {price} coins"
  expect texts(tab, ".market td")[..3] == ["Yara", "{price}", "{homes}"]
  expect texts(tab, ".news li > span")[0].ends_with("a better corner, asking {price} coins.")

  // For bread, a coin is 5 up from 78.
  points = tab.attribute(css(".trace polyline"), "points") else ""
  expect points.ends_with("123,33 132,{78 - 5 * price}")
}

test "the details follow a shop that opened under them, and stay where it closes" {
  tab = open_paused(blueprints.street(2))
  click_square(tab, yaras_bakery)
  pass_days(tab, 10)
  tab.click("Storefront")
  click_square(tab, (5, 7))
  pass_days(tab, 1)
  expect texts(tab, ".inspector h2") == ["Yara the baker"]

  tab.click("Clear")
  click_square(tab, (5, 6))
  pass_days(tab, 5)
  expect texts(tab, ".inspector h2") == ["Empty storefront"]
  expect tab.attribute(css(".inspected"), "transform") == "translate(216 312)"
}

test "the details follow a move that's played in another tab" {
  tab = open_paused(blueprints.street_with_a_better_corner())
  click_square(tab, yaras_bakery)
  pass_days(open_tab("/"), 1)
  expect texts(tab, ".day, .inspector h2") == ["Day 13", "Yara the baker"]
}

// A test's browser takes each transition straight to its end, so the way across isn't seen here.
test "a shop that moves ends up on its new square with its price tag, and the old one is to let" {
  tab = open_paused(blueprints.street_with_a_better_corner())
  tab.set_reduced_motion(each(false, true))
  pass_days(tab, 1)
  [left, taken] = tab.bounding_boxes(css(".storefront")) else panic("there are two storefronts")
  (shop, tag) =
    (tab.bounding_box(css(".shop.crossing")), tab.bounding_box(css(".price-tag.crossing")))
  expect shop.overlaps(taken) and (tag.x - shop.x).abs() < shop.width / 2.0
  expect tab.bounding_box(css(".map .to-let")).overlaps(left)
}

// The storefronts stand wall to wall among cottages, from the top row down. One shop's lane is
// cleared, so that its tag has a warning.
test "a price tag touches no building but its own" {
  var game = Game(:meadow)
  blueprints.build_all(edit game, :storefront, [(5, 1), (5, 2), (5, 3), (6, 3)])
  blueprints.build_all(edit game, :lane, [(4, 1), (4, 2), (4, 3), (3, 2), (2, 2), (7, 3), (8, 3)])
  blueprints.build_all(edit game, :cottage, [
    (3, 1), (3, 3), (2, 3), (4, 4), (5, 4), (6, 1), (6, 2), (7, 2), (8, 2), (7, 4), (8, 4),
  ])
  blueprints.run_until(edit game, 6)
  game.build(:clear, spot_at(7, 3))
  tab = open_paused(game)
  expect tab.count(css(".price-tag")) >= 2 and tab.count(css(".short")) > 0

  buildings = tab.bounding_boxes(css(".map .cottage, .map .storefront"))
  shops = tab.bounding_boxes(css(".map .shop"))
  for tag in tab.bounding_boxes(css(".price-tag")) {
    expect buildings.count(box => box.overlaps(tag)) == 1
    expect shops.count(box => box.overlaps(tag)) == 1
  }

  // An imagined shop has no building of its own.
  tab.click("Barber")
  on_the_lane = tab.bounding_box(css(".price-tag > rect"))
  expect not (buildings + shops).any(box => box.overlaps(on_the_lane))
}

test "the details don't leap to a shop of the same date when another tab changes valley" {
  tab = open_paused()
  click_square(tab, pims_bakery)
  expect texts(tab, ".inspector h2") == ["Pim the baker"]

  store_game(tab, Game(:isles))
  expect tab.count(css(".shop")) == 1 and tab.count(css(".inspected")) == 0
}
