import test_tabs { BrowserTab, css, open_tab }
import ../blueprints
import ../game { Game }
import ../playing { click_square, drag_over, open_paused, pass_days, texts }
import ../squares { pims_bakery, yaras_bakery }

with test_tabs

test "each trade's card says what its best storefront would take" {
  tab = open_tab("/")

  // At best a shop gets the west bank's seven households, at four coins under the pedlar's price.
  expect tab.texts(css(".trade small")) == [
    "Paid 1 of 7 days", "77 of 90 rent", "84 of 150 rent", "91 of 210 rent", "98 of 280 rent",
    "112 of 370 rent", "126 of 480 rent", "140 of 600 rent",
  ]
  expect tab.count(css(".trade .bar [style*='width: 85%']")) == 1
  expect tab.count(css(".proving .bar [style*='width: 14%']")) == 1
}

test "a home that's 14 steps away is a customer for every trade but the baker" {
  tab = open_paused(Game(:meadow))
  expect texts(tab, ".trade small") == List.filled(8, Text("No customers"))

  tab.click("Storefront")
  click_square(tab, (1, 6))
  tab.click("Lane")
  drag_over(tab, [(2, 6), (15, 6)])
  tab.click("Cottage")
  click_square(tab, (15, 5))
  cards = texts(tab, ".trade small")
  expect cards[..2] == ["No customers", "1 of 90 rent"] and cards[7] == "10 of 600 rent"
  expect texts(tab, ".advice h2") == ["Attract a baker"]
  expect tab.has_text(css(".advice p"), "No home is near enough to a storefront.")
}

fn barber(tab: BrowserTab) -> Text { texts(tab, ".trade small")[1] }

test "a card counts down to a buyout, through a reload, and the shop is named and speaks of it" {
  tab = open_paused(blueprints.crowded_west_bank())
  expect barber(tab) == "Buyout in 10 days"
  pass_days(tab, 6)
  tab.reload()
  expect barber(tab) == "Buyout in 4 days" and texts(tab, ".day") == ["Day 8"]
  expect texts(tab, ".advice p")[0]
    .starts_with("As things stand, Pim the baker would be bought out in 4 days, and sell up.")

  click_square(tab, pims_bakery)
  pass_days(tab, 2)
  expect texts(tab, ".thought") == ["“10 is just the right price.”"]
  pass_days(tab, 1)
  expect texts(tab, ".thought") == ["“A barber wants this storefront. I'm selling up tomorrow.”"]

  pass_days(tab, 1)
  expect barber(tab) == "Opening soon" and texts(tab, ".inspector h2") == ["Empty storefront"]
  expect texts(tab, ".news .topic-sold > span")
    == ["Pim the baker is bought out by a barber, and sells up."]
}

test "a card promises no buyout until the shop has somewhere to go" {
  tab = open_paused(blueprints.street_with_a_waiting_barber())
  expect barber(tab) == "No storefront"
  tab.click("Storefront")
  click_square(tab, (11, 7))
  expect barber(tab) == "No storefront"

  tab.click("Undo")
  click_square(tab, (9, 7))
  expect barber(tab) == "Buyout in 1 day"
  expect texts(tab, ".advice p")[0]
    .contains("Yara the baker would be bought out in 1 day, and move.")
  click_square(tab, yaras_bakery)
  expect texts(tab, ".thought") == ["“A barber wants this storefront. I'm moving tomorrow.”"]
}

test "the card, the advice and the baker count on a corner that only pays at a coin less" {
  tab = open_paused(blueprints.street_with_a_waiting_barber())
  tab.click("Storefront")
  click_square(tab, (10, 7))
  expect barber(tab) == "Buyout in 1 day"
  expect texts(tab, ".advice p")[0]
    .contains("Yara the baker would be bought out in 1 day, and move.")
  click_square(tab, yaras_bakery)
  expect texts(tab, ".thought") == ["“A barber wants this storefront. I'm moving tomorrow.”"]

  pass_days(tab, 1)
  expect texts(tab, ".news .topic-moved > span")
    == ["Yara the baker is bought out by a barber, and moves to another corner, asking 8 coins."]
  expect texts(tab, ".price-tag .price") == ["8"]
  expect texts(tab, ".inspector dt")[0] == "5 homes at 8 coins"
}

test "undoing the work that broke a wait brings its count back" {
  tab = open_paused(blueprints.crowded_west_bank())
  pass_days(tab, 6)
  tab.click("Clear")
  click_square(tab, (8, 8))
  click_square(tab, (9, 4))
  pass_days(tab, 1)
  for _ in 0..2 { tab.click("Undo") }
  expect barber(tab) == "Buyout in 4 days" and texts(tab, ".day") == ["Day 8"]

  pass_days(tab, 4)
  expect texts(tab, ".news .topic-sold > small") == ["Day 12"]
}

test "the longest countdown fits its card" {
  tab = open_paused(blueprints.crowded_west_bank())
  tab.resize(each(360, 1280), 800)
  expect barber(tab) == "Buyout in 10 days" and not tab.overflows_horizontally(css(".bidding"))
}
