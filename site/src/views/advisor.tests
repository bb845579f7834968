import test_tabs { css }
import ../blueprints
import ../playing { bridge_the_ford, open_paused, pass_days, texts }

with test_tabs

test "the hint goes once the bridge is built, and the advice moves on to the next trade" {
  tab = open_paused()
  expect tab.count(css(".ford-hint")) == 1 and texts(tab, ".goal b") == ["0 of 8"]
  bridge_the_ford(tab)
  expect tab.count(css(".ford-hint")) == 0

  pass_days(tab, 15)
  expect texts(tab, ".advice h2") == ["Attract a sticker seller"]
  expect texts(tab, ".goal b") == ["2 of 8"] and texts(tab, ".standing b") == ["Village"]
  tab.click("Show on the map")
  expect texts(tab, ".market h2") == ["Who sells stickers"]
}

test "the advice and the rank follow the last week before the charter" {
  tab = open_paused(blueprints.nearly_finished(:banks))
  for day in 59..=65 {
    pass_days(tab, 1)
    expect texts(tab, ".standing b, .day, .advice h2")
      == ["Small town", "Day {day}", "Every trade is open"]
  }

  pass_days(tab, 1)
  tab.click("Keep building")
  expect texts(tab, ".standing b, .day, .advice h2") == ["Market town", "Day 66", "A market town"]
}
