import test_tabs { css, open_tab, wait }
import ./blueprints
import ./playing { open_paused, pass_days, texts }

with test_tabs

test "the first screen shows two hamlets" {
  tab = open_tab("/")
  expect tab.count(css(".cottage")) == 11 and tab.count(css(".storefront")) == 2
}

test "the newest story is at the top of the gazette" {
  tab = open_tab("/")
  expect tab.texts(css(".news li > span")) == [
    "Tilly sets up as another baker, asking 9 coins.",
    "Pim sets up as a baker, asking 10 coins.",
  ]
  expect tab.texts(css(".news li > small")) == ["Day 2", "Day 1"]
}

test "new settlers are announced" {
  tab = open_paused()
  pass_days(tab, 6)
  expect tab.has_text(css(".toast"), "The town sustains a baker! 2 settlers arrive.")
  expect texts(tab, ".stock-cottage") == ["5 to place"]
}

test "the charter is celebrated once, on the day that it's earned" {
  tab = open_paused(blueprints.nearly_finished(:banks))
  pass_days(tab, 7)
  expect tab.count(css(".charter")) == 0 and texts(tab, ".goal b") == ["7 of 8"]
  tab.click("Play")
  wait(1300ms)
  expect texts(tab, ".charter h2") == ["A market charter for Two Banks"]
  expect tab.has_text(css(".charter p"), "By day 66, its 60 households")

  tab.click("Keep building")
  wait(3s)
  expect tab.count(css(".charter")) == 0
    and texts(tab, ".standing b, .day") == ["Market town", "Day 68"]
}

test "the rules say how a shop prices its new corner" {
  tab = open_paused()
  tab.click("How it works")
  rules = texts(tab, ".help li").join(" ")
  expect rules.contains("asks its present price, a coin less or a coin more")
  expect not rules.contains("keeps its name and its price")
}

test "the rules can be read, and shortcuts don't act behind them" {
  tab = open_paused()
  tab.click("How it works")
  expect tab.has_text(css(".help"), "misses its rent 5 times in 10 days")
  expect tab.has_text(css(".help"), "a fifth more, if it has been in place for 10 days")
  expect tab.has_text(css(".help"), "but no storefront, for 10 days in a row")
  tab.press("n")
  tab.click("Got it")
  expect tab.count(css(".help")) == 0 and texts(tab, ".day") == ["Day 2"]
}

test "clicking about at random breaks nothing" {
  set_time_limit(120s)
  open_tab("/").run_random_steps(80)
}
