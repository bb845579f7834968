import random
import test_tabs { BoundingBox, BrowserTab, css, open_blank_tab, wait }
import ../game { Game }
import ../grid
import ../playing {
  click_square, drag_over, frame, map, open_paused, open_saved, open_touch_screen, point_at_square,
  slide_to_square, stored_game, texts, touch_square,
}
import ../squares { ford, tillys_bakery }

with test_tabs

test "the page fits a phone, and a finger lays a lane without moving the map" {
  tab = open_blank_tab()
  tab.add_touch_screen()
  tab.resize(360, 740)
  tab.visit("/")
  expect not tab.overflows_horizontally(css("html"))

  tab.click("Zoom in")
  left = tab.bounding_box(map).x
  touch_square(tab, (8, 5))
  slide_to_square(tab, (12, 5))
  tab.finger_up()
  expect tab.count(css(".bridge")) == 1 and tab.bounding_box(map).x == left
  expect (tab.attribute(css(".lanes"), "d") else "").starts_with(
    "M360 216h48M408 216h48M456 216h48M504 216h48M552 216h0"
  )

  tab.click("Look")
  touch_square(tab, (8, 5))
  slide_to_square(tab, (10, 5))
  tab.finger_up()
  expect tab.bounding_box(map).x > left
}

test "two quick clicks with a building tool don't zoom" {
  tab = open_paused()
  click_square(tab, ford)
  click_square(tab, ford)
  expect tab.count(css(".zoomed")) == 0 and texts(tab, ".stock-lane") == ["2 bridges"]
}

test "a second finger ends a drag, and builds nothing itself" {
  tab = open_blank_tab()
  tab.add_touch_screen()
  tab.visit("/")
  tab.click("Cottage")
  touch_square(tab, (2, 4))
  slide_to_square(tab, (2, 4), right: 16.0)
  touch_square(tab, (13, 4), finger: 2)
  slide_to_square(tab, (4, 4))
  tab.finger_up(finger: 2)
  tab.finger_up()
  expect texts(tab, ".stock-cottage") == ["2 to place"]
}

test "the square under the cursor is announced, and the cursor stops at the edge" {
  tab = open_paused()
  for key in ["down", "up", "left"] { tab.press_in(map, key) }
  expect texts(tab, ".square") == ["Pim the baker, column 9, row 6"]
  for _ in 0..7 { tab.press("up") }
  expect texts(tab, ".square") == ["Water, column 9, row 1"]
}

test "a second finger puts down no second storefront" {
  tab = open_touch_screen()
  tab.click("Storefront")
  touch_square(tab, (2, 4))
  slide_to_square(tab, (2, 4), right: 16.0)
  touch_square(tab, (13, 4), finger: 2)
  for finger in [1, 2] { tab.finger_up(finger: finger) }
  expect tab.count(css(".map .storefront")) == 3
}

test "a finger that's lifted behind a dialog, or by an incoming call, isn't waited for" {
  tab = open_touch_screen()
  tab.click("Cottage")
  touch_square(tab, (2, 4))
  slide_to_square(tab, (2, 4), right: 16.0)
  if each(false, true) {
    tab.press_in("How it works", "enter")
    tab.finger_up()
    tab.click("Got it")
  } else {
    tab.cancel_touch()
  }

  touch_square(tab, (13, 4), finger: 2)
  tab.finger_up(finger: 2)
  expect texts(tab, ".stock-cottage") == ["1 to place"]
}

// At four times the size, only columns 7 to 12 and rows 5 to 8 are in the frame.
fn open_zoomed() -> BrowserTab {
  tab = open_paused()
  tab.set_reduced_motion(true)
  for _ in 0..2 { tab.press_in(css(frame), "+") }
  tab
}

test "a drag that leaves a zoomed frame clears no cottage that's out of sight" {
  tab = open_zoomed()
  tab.click("Clear")
  drag_over(tab, [tillys_bakery, (13, 6)])
  expect tab.count(css(".map .cottage")) == 11
}

test "the keyboard's cursor doesn't walk out of a zoomed frame" {
  tab = open_zoomed()
  for _ in 0..6 { tab.press_in(map, "left") }
  expect tab.bounding_box(css(".cursor")).overlaps(tab.bounding_box(css(frame)))
}

test "a drag clears nothing behind the rules" {
  tab = open_paused()
  tab.click("Clear")
  point_at_square(tab, (12, 6))
  tab.pointer_down()
  tab.press_in("How it works", "enter")
  tab.point_at(css(".help"), 20.0, 200.0)
  expect stored_game(tab) == Game(:banks)
}

// This goes by where the browser has drawn things, and knows nothing of the page's own sums.
fn squares_in_sight(tab: BrowserTab) -> List<Int> {
  (drawn, window) = (tab.bounding_box(map), tab.bounding_box(css(frame)))
  side = drawn.width / 18.0
  List.filled_by(grid.size, spot => spot).filter(spot => {
    (x, y) = (drawn.x + side * F64(spot % 18), drawn.y + side * F64(spot / 18))
    BoundingBox { x: x + 1.0, y: y + 1.0, width: side - 2.0, height: side - 2.0 }.overlaps(window)
  })
}

// Returns how many squares changed.
fn expect_work_in_sight(tab: BrowserTab, act: fn()) -> Int {
  (seen, before) = (squares_in_sight(tab), stored_game(tab).town.land)
  act()
  after = stored_game(tab).town.land
  for spot in 0..grid.size { expect seen.has(spot) or after.at(spot) == before.at(spot) }
  seen.count(spot => after.at(spot) != before.at(spot))
}

test "wherever the map is zoomed and panned to, the pointer and the keys work only in sight" {
  set_time_limit(180s)
  tab = open_saved(Game(:meadow))
  tab.set_reduced_motion(true)
  arrows = ["left", "up", "right", "down"]
  var rng = random.new(1), dragged = 0, keyed = 0
  for zoom in ["+", "+", "-", "+"] {
    tab.press_in(css(frame), zoom)
    for (x, y) in [(-100.0, 250.0), (400.0, -100.0), (1100.0, 250.0), (400.0, 650.0)] {
      for _ in 0..rng.below(6) { tab.press_in(css(frame), arrows[rng.below(4)]) }
      keyed += expect_work_in_sight(tab, () => tab.press_in(map, "enter"))
      dragged += expect_work_in_sight(tab, () => {
        tab.point_at(css(frame), 400.0, 250.0)
        tab.pointer_down()
        tab.point_at(css(frame), x, y)
        tab.pointer_up()
      })

      arrow = arrows[rng.below(4)]
      for _ in 0..=rng.below(10) { tab.press_in(map, arrow) }
      expect tab.bounding_box(css(".cursor")).overlaps(tab.bounding_box(css(frame)))
    }
  }

  expect dragged > 0 and keyed > 0
}

test "the keys keep their place when the map pans under a resting pointer" {
  tab = open_zoomed()
  point_at_square(tab, ford)
  for _ in 0..6 {
    tab.press_in(map, "left")
    wait(300ms)
  }

  expect texts(tab, ".square") == ["Grass, column 4, row 7"]
}
