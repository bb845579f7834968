// What ends a drag. A second finger is in touch.tests, and a map that moves is in shifting.tests.
import test_tabs { BrowserTab, css, wait }
import ./blueprints
import ./game { Game }
import ./playing {
  changed_since, map, open_paused, pass_days, point_at_square, slide_to_square, store_game,
  stored_game, texts, touch_square,
}

with test_tabs

test "a drag ends when the player goes to another window" {
  tab = open_paused()
  tab.click("Cottage")
  point_at_square(tab, (2, 4))
  tab.pointer_down()
  tab.hide()
  tab.show()
  point_at_square(tab, (4, 4))
  expect texts(tab, ".stock-cottage") == ["2 to place"]
}

test "an undo in the middle of a drag ends the drag" {
  tab = open_paused()
  tab.press("c")
  point_at_square(tab, (2, 4))
  tab.pointer_down()
  tab.press("ctrl+z")
  point_at_square(tab, (4, 4))
  tab.pointer_up()
  expect texts(tab, ".stock-cottage") == ["3 to place"]
}

test "a drag clears nothing behind the rules" {
  tab = open_paused()
  tab.click("Clear")
  point_at_square(tab, (12, 6))
  tab.pointer_down()
  tab.press_in("How it works", "enter")
  tab.point_at(css(".help"), 20.0, 200.0)
  expect stored_game(tab) == Game(:banks)
}

test "a finger's drag clears nothing behind a dialog" {
  (button, dialog) = each(("How it works", ".help"), ("Valleys", ".valleys"))
  tab = open_paused(is_touched: true)
  tab.click("Clear")
  touch_square(tab, (12, 6))
  slide_to_square(tab, (12, 6), right: -16.0)
  tab.press_in(button, "enter")
  tab.finger_move(css(dialog), 20.0, 200.0)
  tab.finger_up()
  expect stored_game(tab) == Game(:banks)
}

test "a drag that the charter interrupts doesn't go on afterward" {
  set_time_limit(120s)
  tab = open_paused(blueprints.nearly_finished(:banks))
  pass_days(tab, 7)
  tab.click("Play")
  point_at_square(tab, (8, 1))
  tab.pointer_down()
  lanes = tab.attribute(css(".map .lanes"), "d")
  wait(1500ms)
  tab.point_at(css(".charter"), 20.0, 300.0)
  tab.pointer_up()
  tab.click("Keep building")
  point_at_square(tab, (6, 1))
  expect tab.attribute(css(".map .lanes"), "d") == lanes
}

// The lane at (6, 7) is cleared, and the button is still down.
fn begin_clearing() -> BrowserTab {
  tab = open_paused()
  tab.click("Clear")
  point_at_square(tab, (6, 7))
  tab.pointer_down()
  tab
}

test "a drag doesn't go on to clear a shop in the town that another tab has opened" {
  tab = begin_clearing()
  store_game(tab, Game(:isles))
  point_at_square(tab, (13, 7))
  expect texts(tab, ".standing") == ["The Isles · Hamlet"]
  expect tab.count(css(".map .storefront")) == 1
}

// The ways in which one town takes another's place on the screen.
type Swap = other_tab | unheard_tab | visit | start_over | undo

test "however its town is replaced, the rest of a drag changes nothing" {
  tab = begin_clearing()
  swap = each(Swap.all)
  match swap {
    :other_tab => store_game(tab, Game(:isles))
    :unheard_tab => store_game(tab, Game(:isles), is_heard: false)
    :visit => for label in ["Valleys", "The Isles"] { tab.press_in(label, "enter") }
    :start_over => for label in ["Valleys", "Start this valley over", "Start over"] {
      tab.press_in(label, "enter")
    }
    :undo => tab.press("ctrl+z")
  }

  saved = tab.stored(:local, "towns")
  for column in [13, 5] { point_at_square(tab, (column, 7)) }
  expect tab.stored(:local, "towns") == saved
}

test "a drag that has built nothing yet goes on in the town that another tab has saved" {
  tab = open_paused()
  tab.click("Clear")
  point_at_square(tab, (4, 7))
  tab.pointer_down()
  store_game(tab, blueprints.crowded_west_bank())
  point_at_square(tab, (6, 7))
  expect changed_since(tab, blueprints.crowded_west_bank()) == [(5, 7), (6, 7)]
}

test "Enter ends a drag, but a finger that has only landed still works as it lifts" {
  tab = open_paused(Game(:meadow), is_touched: true)
  point_at_square(tab, (3, 4))
  tab.pointer_down()
  tab.press_in(map, "enter")
  point_at_square(tab, (5, 4))
  tab.pointer_up()
  expect changed_since(tab, Game(:meadow)) == [(3, 4)]

  touch_square(tab, (8, 4))
  for key in ["down", "enter"] { tab.press_in(map, key) }
  tab.finger_up()
  expect changed_since(tab, Game(:meadow)) == [(3, 4), (8, 4), (8, 5)]
}
