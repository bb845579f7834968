// When days pass by themselves, and when they mustn't.
import random
import test_tabs { BrowserTab, css, open_tab, role, wait }
import ./blueprints { first_save }
import ./playing { bridge_the_ford, open_paused, pass_days, stored_game, texts }

with test_tabs

fn pace_shown(tab: BrowserTab) -> Text? {
  tab.attribute(css("[aria-label='Time'] [aria-pressed='true']"), "aria-label")
}

test "days pass by themselves, faster on Hurry and not at all on Pause" {
  tab = open_tab("/")
  wait(2500ms)
  expect tab.texts(css(".day")) == ["Day 4"]
  tab.click("Hurry")
  wait(1s)
  expect tab.texts(css(".day")) == ["Day 7"]
  tab.click("Pause")
  wait(1m)
  expect tab.texts(css(".day")) == ["Day 7"]
}

test "Next day plays one day and stops the clock" {
  tab = open_tab("/")
  tab.click("Next day")
  wait(1m)
  expect tab.texts(css(".day")) == ["Day 3"] and tab.attribute("Pause", "aria-pressed") == "true"
}

test "a hidden tab's town stands still" {
  tab = open_tab("/")
  tab.hide()
  wait(1m)
  expect texts(tab, ".day") == ["Day 2"]
  tab.show()
  wait(100ms)
  expect texts(tab, ".day") == ["Day 3"]
}

test "a paused town is still paused after a reload and in a second tab, until Play is pressed" {
  tab = open_paused()
  bridge_the_ford(tab)
  tab.reload()
  wait(10s)
  expect texts(tab, ".day") == ["Day 2"] and pace_shown(tab) == "Pause"

  second = open_tab("/")
  wait(10s)
  expect texts(second, ".day") == ["Day 2"] and pace_shown(second) == "Pause"

  tab.click("Play")
  tab.reload()
  wait(2500ms)
  expect texts(tab, ".day") == ["Day 4"]
}

test "opening a paused tab, or pausing it again, leaves the other tab's Undo alone" {
  first = open_paused()
  bridge_the_ford(first)
  second = open_tab("/")
  wait(10s)
  second.click("Pause")
  first.click("Undo")
  expect first.count(css(".bridge")) == 0
}

type Step = pause | play | hurry | next_day | key | build | visit | reload | reopen

test "whatever is done in two tabs, no day passes while the last choice was to pause, and a page opens as chosen" {
  set_time_limit(120s)
  var rng = random.new(u64(each(0..6))), tabs = [open_tab("/"), open_tab("/")], is_paused = false
  for _ in 0..25 {
    (which, step) = (rng.below(2), Step.all[rng.below(Step.all.size)])
    tab = copy tabs[which]
    match step {
      :pause | :next_day => {
        tab.click(role(:button, if step == :pause { "Pause" } else { "Next day" }))
        is_paused = true
      }
      :play | :hurry => {
        tab.click(role(:button, if step == :play { "Play" } else { "Hurry" }))
        is_paused = false
      }
      :key => {
        is_paused = pace_shown(tab) != "Pause"
        tab.press("p")
      }
      :build => bridge_the_ford(tab)
      :visit => for label in ["Valleys", ["Two Banks", "The Isles"][rng.below(2)]] {
        tab.click(label)
      }
      :reload => tab.reload()
      :reopen => {
        tab.close()
        tabs[which] = open_tab("/")
      }
    }

    if step is :reload | :reopen {
      expect pace_shown(tabs[which]) == if is_paused { "Pause" } else { "Play" }
    }

    day = stored_game(tabs[which]).town.day
    wait(1300ms)
    has_run = stored_game(tabs[which]).town.day != day
    if is_paused { expect not has_run }
    if not is_paused and step is not (:build | :visit) { expect has_run }
  }
}

test "a tab that was frozen while another was paused passes no day" {
  tab = open_tab("/")
  elsewhere = open_tab("/", browser: "elsewhere")
  elsewhere.click("Pause")
  for key in elsewhere.stored_keys(:local) {
    tab.store(:local, key, elsewhere.stored(:local, key), is_heard: false)
  }

  wait(10s)
  expect texts(tab, ".day") == ["Day 2"] and pace_shown(tab) == "Pause"
}

test "closing the charter doesn't start a town that the player has paused" {
  tab = open_paused(blueprints.nearly_finished(:banks))
  pass_days(tab, 8)
  tab.click("Keep building")
  wait(10s)
  expect texts(tab, ".day") == ["Day 66"] and pace_shown(tab) == "Pause"
}

test "a pause that the page makes by itself isn't kept, and a save from before opens at Play" {
  tab = open_tab("/")
  is_damaged = each(false, true)
  tab.store(:local, "towns", if is_damaged { "damaged" } else { first_save })
  if is_damaged { tab.reload() }
  expect pace_shown(tab) == "Pause"
  tab.store(:local, "towns", first_save)
  tab.reload()
  expect pace_shown(tab) == "Play"
}

test "Pause and Play still work when the storage is full" {
  tab = open_paused()
  tab.set_storage_full(true)
  tab.click("Play")
  wait(2500ms)
  expect texts(tab, ".day") == ["Day 4"]
  tab.click("Pause")
  wait(10s)
  expect texts(tab, ".day") == ["Day 4"]
}

test "no day passes while the rules are read, and then they go on at Hurry" {
  tab = open_tab("/")
  tab.click("Hurry")
  tab.click("How it works")
  wait(10s)
  expect texts(tab, ".day") == ["Day 2"]
  tab.click("Got it")
  wait(1s)
  expect texts(tab, ".day") == ["Day 5"]
}

test "at any pace, no day passes behind any dialog, and closing it goes on as before" {
  set_time_limit(120s)
  (pace, days_in_a_while) = each(("Pause", 0), ("Play", 2), ("Hurry", 8))
  (opening, closing) = each(
    ("How it works", "Got it"),
    ("Valleys", "Close"),
    ("Valleys", "The Isles"),
    ("Valleys, Start this valley over", "Cancel, Close"),
    ("Valleys, Start this valley over", "Start over"),
  )
  escapes = each(false, true)

  tab = open_tab("/")
  tab.click(pace)
  for label in opening.split_text(", ") { tab.click(label) }
  for label in closing.split_text(", ") {
    wait(12s)
    expect texts(tab, ".day") == ["Day 2"]
    if escapes { tab.press("escape") } else { tab.click(label) }
  }

  if tab.count(css("dialog")) > 0 { tab.press("escape") }
  wait(2600ms)
  expect texts(tab, ".day") == ["Day {2 + days_in_a_while}"] and pace_shown(tab) == pace
}

test "no day passes behind the charter" {
  tab = open_paused(blueprints.nearly_finished(:banks))
  tab.click("Hurry")
  wait(1m)
  expect tab.count(css(".charter")) == 1 and texts(tab, ".day") == ["Day 66"]
}
