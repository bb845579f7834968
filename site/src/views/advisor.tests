import test_tabs { css }
import ../playing { bridge_the_ford, open_paused, pass_days, texts }

with test_tabs

test "the hint goes once the bridge is built, and the advice moves on to the next trade" {
  tab = open_paused()
  expect tab.count(css(".ford-hint")) == 1 and texts(tab, ".goal b") == ["0 of 8"]
  bridge_the_ford(tab)
  expect tab.count(css(".ford-hint")) == 0

  pass_days(tab, 15)
  expect texts(tab, ".advice h2") == ["Attract a sticker seller"]
  expect texts(tab, ".goal b") == ["2 of 8"] and texts(tab, ".standing b") == ["Village"]
  tab.click("Show on the map")
  expect texts(tab, ".market h2") == ["Who sells stickers"]
}
