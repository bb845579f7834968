// The first days in Two Banks, as README.md walks a new player through them.
import test_tabs { BrowserTab, css, open_tab, wait }
import ./playing { click_square, pass_days, texts }
import ./squares { ford }

with test_tabs

// Plays to day 10.
fn follow_the_readme() -> BrowserTab {
  tab = open_tab("/")
  wait(20s)
  for label in ["Pause", "Valleys", "Start this valley over", "Start over"] { tab.click(label) }
  expect texts(tab, ".day") == ["Day 2"]
  expect texts(tab, ".market td")[..8] == ["Pim", "10", "7", "70", "Tilly", "9", "4", "36"]

  tab.click("Lane")
  click_square(tab, ford)
  pass_days(tab, 7)
  expect texts(tab, ".day, .news li > span")[..2]
    == ["Day 9", "Pim the baker can't pay the rent, and closes. Tilly has a monopoly."]
  pass_days(tab, 1)
  expect texts(tab, ".day, .news li > span")[..2]
    == ["Day 10", "Bram sets up as a barber, asking 9 coins."]
  tab
}

test "the first footbridge ruins Pim and brings a barber, and both shops then depend on it" {
  set_time_limit(120s)
  tab = follow_the_readme()
  tab.click("Clear")
  click_square(tab, ford)
  expect texts(tab, ".trade small")[..2] == ["Behind on rent", "Behind on rent"]
  expect texts(tab, ".advice h2") == ["The baker is behind on rent"]
  expect tab.has_text(css(".advice p"), "The shop takes 20 and owes 30.")
}
