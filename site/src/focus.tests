import test_tabs { css }
import ./playing { bridge_the_ford, click_square, open_paused, pass_days, texts }

with test_tabs

test "roofs, shoppers and price tags follow the price war" {
  tab = open_paused()
  expect texts(tab, ".price") == ["10", "9"] and tab.count(css(".short")) == 0
  expect (tab.count(css(".cottage.tint-0")), tab.count(css(".cottage.tint-3"))) == (7, 4)
  expect (tab.count(css(".tint-0 .shopper")), tab.count(css(".tint-3 .shopper"))) == (7, 4)

  // Three coins off makes up for the two steps over the bridge, so the whole west bank crosses.
  bridge_the_ford(tab)
  pass_days(tab, 2)
  expect texts(tab, ".price") == ["10", "7"] and tab.count(css(".tint-0 .short")) == 1
  expect (tab.count(css(".cottage.tint-0")), tab.count(css(".cottage.tint-3"))) == (0, 11)
}

test "a catchment covers its own bank's lanes and what's beside them" {
  tab = open_paused()
  outline = tab.attribute(css(".catchment.tint-0 .wash"), "d") else ""
  expect outline.starts_with("M264 264h48v48h-48z") and outline.ends_with("M408 360h0")
}

test "a trade with no shop shows the one that it could have, which nobody walks to" {
  tab = open_paused()
  tab.click("Barber")
  expect texts(tab, ".imagined .price") == ["11"] and tab.count(css(".cottage.tint-1")) == 7
  expect tab.count(css(".shopper")) == 0
}

test "a cottage is marked until a lane reaches it" {
  tab = open_paused()
  tab.click("Cottage")
  click_square(tab, 7, 8)
  expect tab.count(css(".cut-off")) == 1
  tab.click("Lane")
  click_square(tab, 7, 7)
  expect tab.count(css(".cut-off")) == 0
}

test "a shop that takes exactly its rent has no warning" {
  tab = open_paused()
  bridge_the_ford(tab)
  pass_days(tab, 8)
  tab.click("Barber")
  expect texts(tab, ".market td")[..4] == ["Bram", "9", "10", "90"]
  expect tab.count(css(".short, .market .behind")) == 0
}
