import test_tabs { BrowserTab, css, open_blank_tab, wait }
import ../game { Game }
import ../playing {
  click_square, drag_over, frame, map, open_paused, point_at_square, slide_to_square, stored_game,
  texts, touch_square,
}
import ../squares { ford, tillys_bakery }

with test_tabs

test "the page fits a phone, and a finger lays a lane without moving the map" {
  tab = open_blank_tab()
  tab.add_touch_screen()
  tab.resize(360, 740)
  tab.visit("/")
  expect not tab.overflows_horizontally(css("html"))

  tab.click("Zoom in")
  left = tab.bounding_box(map).x
  touch_square(tab, (8, 5))
  slide_to_square(tab, (12, 5))
  tab.finger_up()
  expect tab.count(css(".bridge")) == 1 and tab.bounding_box(map).x == left
  expect (tab.attribute(css(".lanes"), "d") else "").starts_with(
    "M360 216h48M408 216h48M456 216h48M504 216h48M552 216h0"
  )

  tab.click("Look")
  touch_square(tab, (8, 5))
  slide_to_square(tab, (10, 5))
  tab.finger_up()
  expect tab.bounding_box(map).x > left
}

test "two quick clicks with a building tool don't zoom" {
  tab = open_paused()
  click_square(tab, ford)
  click_square(tab, ford)
  expect tab.count(css(".zoomed")) == 0 and texts(tab, ".stock-lane") == ["2 bridges"]
}

test "a second finger ends a drag, and builds nothing itself" {
  tab = open_blank_tab()
  tab.add_touch_screen()
  tab.visit("/")
  tab.click("Cottage")
  touch_square(tab, (2, 4))
  slide_to_square(tab, (2, 4), right: 16.0)
  touch_square(tab, (13, 4), finger: 2)
  slide_to_square(tab, (4, 4))
  tab.finger_up(finger: 2)
  tab.finger_up()
  expect texts(tab, ".stock-cottage") == ["2 to place"]
}

test "the square under the cursor is announced, and the cursor stops at the edge" {
  tab = open_paused()
  for key in ["down", "up", "left"] { tab.press_in(map, key) }
  expect texts(tab, ".square") == ["Pim the baker, column 9, row 6"]
  for _ in 0..7 { tab.press("up") }
  expect texts(tab, ".square") == ["Water, column 9, row 1"]
}

test "a second finger puts down no second storefront" {
  tab = open_paused(is_touched: true)
  tab.click("Storefront")
  touch_square(tab, (2, 4))
  slide_to_square(tab, (2, 4), right: 16.0)
  touch_square(tab, (13, 4), finger: 2)
  for finger in [1, 2] { tab.finger_up(finger: finger) }
  expect tab.count(css(".map .storefront")) == 3
}

test "a finger that's lifted behind a dialog, or by an incoming call, isn't waited for" {
  tab = open_paused(is_touched: true)
  tab.click("Cottage")
  touch_square(tab, (2, 4))
  slide_to_square(tab, (2, 4), right: 16.0)
  if each(false, true) {
    tab.press_in("How it works", "enter")
    tab.finger_up()
    tab.click("Got it")
  } else {
    tab.cancel_touch()
  }

  touch_square(tab, (13, 4), finger: 2)
  tab.finger_up(finger: 2)
  expect texts(tab, ".stock-cottage") == ["1 to place"]
}

// At four times the size, only columns 7 to 12 and rows 5 to 8 are in the frame.
fn open_zoomed() -> BrowserTab {
  tab = open_paused()
  tab.set_reduced_motion(true)
  for _ in 0..2 { tab.press_in(css(frame), "+") }
  tab
}

test "a drag that leaves a zoomed frame clears no cottage that's out of sight" {
  tab = open_zoomed()
  tab.click("Clear")
  drag_over(tab, [tillys_bakery, (13, 6)])
  expect tab.count(css(".map .cottage")) == 11
}

test "the keyboard's cursor doesn't walk out of a zoomed frame" {
  tab = open_zoomed()
  for _ in 0..6 { tab.press_in(map, "left") }
  expect tab.bounding_box(css(".cursor")).overlaps(tab.bounding_box(css(frame)))
}

test "a drag clears nothing behind the rules" {
  tab = open_paused()
  tab.click("Clear")
  point_at_square(tab, (12, 6))
  tab.pointer_down()
  tab.press_in("How it works", "enter")
  tab.point_at(css(".help"), 20.0, 200.0)
  expect stored_game(tab) == Game(:banks)
}

test "the keys keep their place when the map pans under a resting pointer" {
  tab = open_zoomed()
  point_at_square(tab, ford)
  for _ in 0..6 {
    tab.press_in(map, "left")
    wait(300ms)
  }

  expect texts(tab, ".square") == ["Grass, column 4, row 7"]
}
