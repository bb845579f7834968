import test_tabs { css, open_tab, wait }

with test_tabs

test "the first screen shows two hamlets" {
  tab = open_tab("/")
  expect tab.count(css(".cottage")) == 11 and tab.count(css(".storefront")) == 2
}

test "days pass by themselves, faster on Hurry and not at all on Pause" {
  tab = open_tab("/")
  wait(2500ms)
  expect tab.texts(css(".day")) == ["Day 4"]
  tab.click("Hurry")
  wait(1s)
  expect tab.texts(css(".day")) == ["Day 7"]
  tab.click("Pause")
  wait(1m)
  expect tab.texts(css(".day")) == ["Day 7"]
}

test "Next day plays one day and stops the clock" {
  tab = open_tab("/")
  tab.click("Next day")
  wait(1m)
  expect tab.texts(css(".day")) == ["Day 3"] and tab.attribute("Pause", "aria-pressed") == "true"
}

test "each trade's card says what its best storefront would take" {
  tab = open_tab("/")

  // At best a shop gets the west bank's seven households, at four coins under the pedlar's price.
  expect tab.texts(css(".trade small")) == [
    "Paid 1 of 7 days", "77 of 90 rent", "84 of 150 rent", "91 of 210 rent", "98 of 280 rent",
    "112 of 370 rent", "126 of 480 rent", "140 of 600 rent",
  ]
  expect tab.count(css(".trade .bar [style*='width: 85%']")) == 1
}

test "the newest story is at the top of the gazette" {
  tab = open_tab("/")
  expect tab.texts(css(".news li > span")) == [
    "Tilly sets up as another baker, asking 9 coins.",
    "Pim sets up as a baker, asking 10 coins.",
  ]
  expect tab.texts(css(".news li > small")) == ["Day 2", "Day 1"]
}
