// When days pass by themselves, and when they mustn't.
import test_tabs { BrowserTab, css, open_tab, wait }
import ./playing { bridge_the_ford, open_paused, stored_game, texts }

with test_tabs

fn pace_shown(tab: BrowserTab) -> Text? {
  tab.attribute(css("[aria-label='Time'] [aria-pressed='true']"), "aria-label")
}

test "a paused town is still paused after a reload and in a second tab, until Play is pressed" {
  tab = open_paused()
  bridge_the_ford(tab)
  tab.reload()
  wait(10s)
  expect texts(tab, ".day") == ["Day 2"] and pace_shown(tab) == "Pause"

  second = open_tab("/")
  wait(10s)
  expect texts(second, ".day") == ["Day 2"] and pace_shown(second) == "Pause"

  tab.click("Play")
  tab.reload()
  wait(2500ms)
  expect texts(tab, ".day") == ["Day 4"]
}

test "opening a paused tab, or pausing it again, leaves the other tab's Undo alone" {
  first = open_paused()
  bridge_the_ford(first)
  second = open_tab("/")
  wait(10s)
  second.click("Pause")
  first.click("Undo")
  expect first.count(css(".bridge")) == 0
}
