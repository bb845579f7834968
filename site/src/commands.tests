import test_tabs { css, wait }
import ./playing { bridge_the_ford, click_square, drag_over, open_paused, pass_days, texts }

with test_tabs

test "Undo takes back a bridge and the days since, and Redo brings them back" {
  tab = open_paused()
  expect tab.is_disabled("Undo") and tab.is_disabled("Redo")
  bridge_the_ford(tab)
  pass_days(tab, 3)
  tab.click("Undo")
  expect tab.count(css(".bridge")) == 0 and texts(tab, ".day") == ["Day 2"]
  tab.click("Redo")
  expect tab.count(css(".bridge")) == 1 and texts(tab, ".day") == ["Day 5"]
}

test "a whole drag is one step to undo, and a refused click is none" {
  tab = open_paused()
  tab.press("c")
  drag_over(tab, [(2, 4), (3, 4), (4, 4)])
  click_square(tab, (10, 4))
  expect texts(tab, ".stock-cottage") == ["0 to place"]
  tab.press("ctrl+z")
  expect texts(tab, ".stock-cottage") == ["3 to place"] and tab.is_disabled("Undo")
}

test "keys pick tools and work the clock" {
  tab = open_paused()
  for (key, tool) in [
    ("c", "Cottage"), ("s", "Storefront"), ("x", "Clear"), ("v", "Look"), ("l", "Lane"),
  ] {
    tab.press(key)
    expect tab.attribute(tool, "aria-pressed") == "true"
  }

  tab.press("n")
  tab.press("p")
  wait(1300ms)
  expect texts(tab, ".day") == ["Day 4"]
}
