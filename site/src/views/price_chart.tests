import test_tabs { css }
import ../playing { bridge_the_ford, open_paused, pass_days, texts }

with test_tabs

test "the chart draws both sides of a price war, and marks the loser" {
  tab = open_paused()
  bridge_the_ford(tab)
  pass_days(tab, 2)

  // A day is 9 across from 24, and for bread a coin is 5 up from 78.
  expect tab.attribute(css(".trace.tint-0 polyline"), "points") == "24,28 33,28 42,33 51,28"
  expect tab.attribute(css(".trace.tint-3 polyline"), "points") == "33,33 42,38 51,43"
  expect texts(tab, ".chart text") == ["14", "0", "Day 1", "Prices", "Day 30"]
  expect tab.count(css(".closed")) == 0

  pass_days(tab, 5)
  expect tab.count(css(".tint-0 .closed")) == 1 and tab.count(css(".trace circle")) == 1
}

test "after a month the chart slides along" {
  tab = open_paused()
  pass_days(tab, 30)
  expect texts(tab, ".chart text")[2..] == ["Day 3", "Prices", "Day 32"]
  points = tab.attribute(css(".trace.tint-0 polyline"), "points") else ""
  expect points.starts_with("24,28 33,28") and points.ends_with("276,28 285,28")
}
