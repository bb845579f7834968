import test_tabs { BrowserTab, css }
import ../playing { bridge_the_ford, open_paused, pass_days, texts }

with test_tabs

fn go_to(tab: BrowserTab, title: Str) {
  tab.click("Valleys")
  tab.click(title)
}

test "each valley keeps its own town, and Undo doesn't cross between them" {
  tab = open_paused()
  bridge_the_ford(tab)
  go_to(tab, "The Isles")
  expect texts(tab, ".stock-lane") == ["6 bridges"] and tab.is_disabled("Undo")

  tab.reload()
  expect texts(tab, ".standing") == ["The Isles · Hamlet"]
  go_to(tab, "Two Banks")
  expect texts(tab, ".stock-lane") == ["2 bridges"]
}

test "the empty meadow says how to begin" {
  tab = open_paused()
  go_to(tab, "Open Meadow")
  expect texts(tab, ".advice h2") == ["Start a village"] and tab.count(css(".tool small")) == 0
  expect texts(tab, ".news li") == ["Nothing has happened here yet."]
}

test "starting over asks first" {
  tab = open_paused()
  bridge_the_ford(tab)
  pass_days(tab, 1)
  go_to(tab, "Start this valley over")
  tab.click("Cancel")
  expect texts(tab, ".day") == ["Day 3"]

  tab.click("Start this valley over")
  tab.click("Start over")
  expect texts(tab, ".day") == ["Day 2"] and tab.count(css(".bridge")) == 0
}

test "each valley's picture is of its own town" {
  tab = open_paused()
  bridge_the_ford(tab)
  tab.click("Valleys")
  expect tab.count(css(".choice .bridge")) == 1
  expect tab.count(css(".choice[aria-label='Crag Hollow'] .roof")) == 6
}
