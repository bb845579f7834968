import json
import test_tabs { BrowserTab, css, open_blank_tab, open_tab, wait }
import ./playing { bridge_the_ford, open_paused, open_saved, pass_days, texts }

with test_tabs

test "a reload brings back the town as it was" {
  tab = open_paused()
  bridge_the_ford(tab)
  pass_days(tab, 9)
  before = texts(tab, ".day, .trade, .market td, .news li")
  tab.reload()
  expect texts(tab, ".day, .trade, .market td, .news li") == before
  expect tab.count(css(".bridge")) == 1
}

test "a reload keeps the shops in order of age, and not of place" {
  var rebuilt = Game(:banks)
  rebuilt.build(:clear, 98)
  rebuilt.build(:storefront, 98)
  rebuilt.advance()
  tab = open_saved(rebuilt)
  pass_days(tab, 1)
  tab.reload()
  expect texts(tab, ".day") == ["Day 4"] and texts(tab, ".price") == ["9", "10"]
}

test "an undo is saved too" {
  tab = open_paused()
  bridge_the_ford(tab)
  tab.click("Undo")
  tab.reload()
  expect tab.count(css(".bridge")) == 0
}

test "a redo is saved too" {
  tab = open_paused()
  bridge_the_ford(tab)
  tab.click("Undo")
  tab.click("Redo")
  tab.reload()
  expect tab.count(css(".bridge")) == 1
}

test "a save that can't be read starts a new game" {
  tab = open_blank_tab()
  tab.store(:local, "towns", `{"games":[{"valley":"moon"}]}`)
  tab.visit("/")
  expect texts(tab, ".day") == ["Day 2"]
}

test "a hidden tab's town stands still" {
  tab = open_tab("/")
  tab.hide()
  wait(1m)
  expect texts(tab, ".day") == ["Day 2"]
  tab.show()
  wait(100ms)
  expect texts(tab, ".day") == ["Day 3"]
}

test "two tabs share one town and one clock, and neither can undo the other's work" {
  first = open_tab("/")
  bridge_the_ford(first)
  wait(600ms)
  second = open_tab("/")
  wait(3300ms)
  expect texts(first, ".day") == ["Day 5"] and texts(second, ".day") == ["Day 5"]

  second.click("Next day")
  wait(10s)
  expect texts(first, ".day") == ["Day 6"] and first.is_disabled("Undo")
  expect second.count(css(".bridge")) == 1
}

// Another tab plays on to day 30. A tab that's frozen, or busy with a day, hears nothing of it.
fn save_unheard(tab: BrowserTab, valley: Valley) -> Shelf {
  var played = Game(valley), saved = Shelf()
  while played.town.day < 30 { played.advance() }
  saved.put(played)
  tab.store(:local, "towns", json.encode(saved), is_heard: false)
  saved
}

test "the clock of a tab that has fallen behind doesn't erase a newer town" {
  tab = open_tab("/")
  _ = save_unheard(tab, :banks)
  wait(1300ms)
  tab.reload()
  expect texts(tab, ".day") == ["Day 30"]
}
