import test_tabs { css }
import ./game { Game }
import ./playing { bridge_the_ford, click_square, open_paused, open_saved, pass_days, texts }

with test_tabs

test "roofs, shoppers and price tags follow the price war" {
  tab = open_paused()
  expect texts(tab, ".price") == ["10", "9"] and tab.count(css(".short")) == 0
  expect (tab.count(css(".cottage.tint-0")), tab.count(css(".cottage.tint-3"))) == (7, 4)
  expect (tab.count(css(".tint-0 .shopper")), tab.count(css(".tint-3 .shopper"))) == (7, 4)

  // Three coins off makes up for the two steps over the bridge, so the whole west bank crosses.
  bridge_the_ford(tab)
  pass_days(tab, 2)
  expect texts(tab, ".price") == ["10", "7"] and tab.count(css(".tint-0 .short")) == 1
  expect (tab.count(css(".cottage.tint-0")), tab.count(css(".cottage.tint-3"))) == (0, 11)
}

test "a catchment covers its own bank's lanes and what's beside them" {
  tab = open_paused()
  outline = tab.attribute(css(".catchment.tint-0 .wash"), "d") else ""
  expect outline.starts_with("M264 264h48v48h-48z") and outline.ends_with("M408 360h0")
}

test "a trade with no shop shows the one that it could have, which nobody walks to" {
  tab = open_paused()
  tab.click("Barber")
  expect texts(tab, ".imagined .price") == ["11"] and tab.count(css(".cottage.tint-1")) == 7
  expect tab.count(css(".shopper")) == 0
}

test "a cottage is marked until a lane reaches it" {
  tab = open_paused()
  tab.click("Cottage")
  click_square(tab, 7, 8)
  expect tab.count(css(".cut-off")) == 1
  tab.click("Lane")
  click_square(tab, 7, 7)
  expect tab.count(css(".cut-off")) == 0
}

test "a shop that takes exactly its rent has no warning" {
  tab = open_paused()
  bridge_the_ford(tab)
  pass_days(tab, 8)
  tab.click("Barber")
  expect texts(tab, ".market td")[..4] == ["Bram", "9", "10", "90"]
  expect tab.count(css(".short, .market .behind")) == 0
}

// The Isles' last two squares of land are 211 and 212. Each of the three cottages is two steps from
// the storefront, so the baker asks 12 and needs them all.
fn far_corner() -> Game {
  var game = Game(:isles)
  game.build(:storefront, 211)
  for lane in [193, 194] { game.build(:lane, lane) }
  for home in [176, 195, 212] { game.build(:cottage, home) }
  game.advance()
  game
}

test "the roofs, the table and the warning agree in the map's far corner" {
  tab = open_saved(far_corner())
  expect texts(tab, ".market td")[4..8] == ["Bea", "12", "3", "36"]
  expect tab.count(css(".cottage.tint-3")) == 3 and tab.count(css(".tint-3 .shopper")) == 3
  expect texts(tab, ".tint-3 .price") == ["12"] and tab.count(css(".short, .behind")) == 0

  tab.click("Clear")
  click_square(tab, 14, 11)
  expect tab.count(css(".cottage.tint-3")) == 2 and tab.count(css(".tint-3 .short")) == 1
  expect texts(tab, ".market .behind") == ["24"]
}
