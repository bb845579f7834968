import json
import test_tabs { BrowserTab, css, open_blank_tab, open_tab, wait }
import ./blueprints { first_save }
import ./playing { bridge_the_ford, map, open_paused, pass_days, store_game, stored_shelf, texts }
import ./squares { pims_bakery, spot_of }

with test_tabs

test "a reload brings back the town as it was" {
  tab = open_paused()
  bridge_the_ford(tab)
  pass_days(tab, 9)
  before = texts(tab, ".day, .trade, .market td, .news li")
  tab.reload()
  expect texts(tab, ".day, .trade, .market td, .news li") == before
  expect tab.count(css(".bridge")) == 1
}

test "a reload keeps the shops in order of age, and not of place" {
  var rebuilt = Game(:banks)
  rebuilt.build(:clear, spot_of(pims_bakery))
  rebuilt.build(:storefront, spot_of(pims_bakery))
  rebuilt.advance()
  tab = open_paused(rebuilt)
  pass_days(tab, 1)
  tab.reload()
  expect texts(tab, ".day") == ["Day 4"] and texts(tab, ".price") == ["9", "10"]
}

test "an undo is saved too" {
  tab = open_paused()
  bridge_the_ford(tab)
  tab.click("Undo")
  tab.reload()
  expect tab.count(css(".bridge")) == 0
}

test "a redo is saved too" {
  tab = open_paused()
  bridge_the_ford(tab)
  tab.click("Undo")
  tab.click("Redo")
  tab.reload()
  expect tab.count(css(".bridge")) == 1
}

test "a save that can't be read starts a new game" {
  tab = open_blank_tab()
  tab.store(:local, "towns", `{"games":[{"valley":"moon"}]}`)
  tab.visit("/")
  expect texts(tab, ".day") == ["Day 2"]
}

test "two tabs share one town and one clock, and neither can undo the other's work" {
  first = open_tab("/")
  bridge_the_ford(first)
  wait(600ms)
  second = open_tab("/")
  wait(3300ms)
  expect texts(first, ".day") == ["Day 5"] and texts(second, ".day") == ["Day 5"]

  second.click("Next day")
  wait(10s)
  expect texts(first, ".day") == ["Day 6"] and first.is_disabled("Undo")
  expect second.count(css(".bridge")) == 1
}

// Another tab plays on to day 30, and this one hears nothing of it.
fn save_unheard(tab: BrowserTab, valley: Valley) -> Shelf {
  var played = Game(valley)
  blueprints.run_until(edit played, 30)
  store_game(tab, played, is_heard: false)
}

test "the clock of a tab that has fallen behind doesn't erase a newer town" {
  tab = open_tab("/")
  _ = save_unheard(tab, :banks)
  wait(1300ms)
  tab.reload()
  expect texts(tab, ".day") == ["Day 30"]
}

// Everything that a player can do to change what's saved.
type Move = build | play | next_day | undo | redo | visit | start_over

fn make_move(tab: BrowserTab, move: Move) {
  match move {
    :build => for key in ["up", "enter"] { tab.press_in(map, key) }
    :play => tab.click("Play")
    :next_day => tab.click("Next day")
    :undo => tab.click("Undo")
    :redo => tab.click("Redo")
    :visit => for label in ["Valleys", "The Isles"] { tab.click(label) }
    :start_over => for label in ["Valleys", "Start this valley over", "Start over"] {
      tab.click(label)
    }
  }

  wait(1300ms)
}

// It has one bridge to undo, and another to redo.
fn open_with_history() -> BrowserTab {
  tab = open_paused()
  bridge_the_ford(tab)
  for move in [Move.build, Move.undo] { make_move(tab, move) }
  tab
}

test "whatever a tab that has fallen behind does, the newer save is kept and shown" {
  tab = open_with_history()
  valley = each(Valley.banks, Valley.isles)
  newer = save_unheard(tab, valley)
  make_move(tab, each(Move.all))
  expect stored_shelf(tab) == newer
  expect texts(tab, ".standing, .day") == ["{valley.title} · Hamlet", "Day 30"]
  expect tab.is_disabled("Undo") and tab.is_disabled("Redo")
}

test "whatever a tab that's up to date does is saved, even after the storage has been full" {
  tab = open_with_history()
  tab.set_storage_full(each(false, true))
  pass_days(tab, 1)
  tab.set_storage_full(false)
  before = stored_shelf(tab)
  make_move(tab, each(Move.all))
  expect stored_shelf(tab) != before

  shown = texts(tab, ".standing, .day, .stock-lane")
  tab.reload()
  expect texts(tab, ".standing, .day, .stock-lane") == shown
}

test "a charter that was earned in another tab isn't celebrated again" {
  var won = blueprints.nearly_finished(:banks)
  for _ in 0..8 { won.advance() }
  tab = open_paused()
  store_game(tab, won, is_heard: false)
  pass_days(tab, 1)
  expect texts(tab, ".standing b") == ["Market town"] and tab.count(css(".charter")) == 0
}

fn open_with_text(saved: Str) -> BrowserTab {
  tab = open_blank_tab()
  tab.store(:local, "towns", saved)
  tab.visit("/")
  tab
}

test "one wrong price in Two Banks doesn't cost the player Crag Hollow" {
  tab = open_with_text(first_save.replace(`"price":9,"opened_on":10`, `"price":16,"opened_on":10`))
  for label in ["Valleys", "Crag Hollow"] { tab.click(label) }
  expect texts(tab, ".standing") == ["Crag Hollow · Market town"]
}

fn game_on_day_ten(valley: Valley) -> Game {
  var played = Game(valley)
  for _ in 2..10 { played.advance() }
  played
}

test "whichever town is damaged, and however, only that one is lost, and the player is told first" {
  lost = each(Valley.all)
  (from, to) = each((`"valley":"`, `"valley":"new `), (`"grass",`, ""), (`"town":`, `"village":`))
  towns = Valley.all.map(valley => {
    text = json.encode(game_on_day_ten(valley))
    if valley == lost { text.replace(from, to) } else { text }
  })

  damaged = `{"games":[` + towns.join(",") + "]}"
  tab = open_with_text(damaged)
  wait(1m)
  expect tab.stored(:local, "towns") == damaged
  expect tab.has_text(css(".toast"), "couldn't be read")

  pass_days(tab, 1)
  saved = stored_shelf(tab) else panic("a day is saved")
  for valley in Valley.all {
    expect (saved.game_in(valley).town.day >= 10) == (valley != lost)
  }

  expect tab.stored(:local, "towns.replaced") == damaged
}

test "a save that's cut short is reported and set aside, and a sound one isn't" {
  is_cut = each(false, true)
  text = if is_cut { first_save.first_bytes(900) } else { first_save }
  tab = open_with_text(text)
  pass_days(tab, 1)
  expect tab.count(css(".toast")) == if is_cut { 1 } else { 0 }
  expect (tab.stored(:local, "towns.unread") == text) == is_cut
}

test "damage that comes from another tab is reported once" {
  tab = open_paused()
  for valley in ["moon", "mars"] {
    tab.store(:local, "towns", first_save.replace("banks", valley))
  }

  expect texts(tab, ".standing") == ["Crag Hollow · Market town"] and tab.count(css(".toast")) == 1
}
