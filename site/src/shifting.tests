// A map that moves on the screen while it's being pressed.
import test_tabs { BrowserTab, css, wait }
import ./blueprints
import ./game { Game }
import ./playing {
  WindowSize, box_of, changed_since, click_square, frame, map, middle, open_paused, point_at,
  scroll_page, scrolled, slide_to, tap_at, texts, touch_at,
}
import ./squares { Square }

with test_tabs

const cottage: Square = (9, 8)

// The cottage's details make the page longer, and the pointer is on that cottage.
fn about_to_clear_at_the_end(window: WindowSize) -> BrowserTab {
  tab = open_paused(window: window)
  click_square(tab, cottage)
  scroll_page(tab, 5000.0)
  tab.click("Clear")
  point_at(tab, middle(box_of(tab, cottage)))
  tab
}

test "at the end of the page, a click that slips a pixel clears only the cottage that it's on" {
  set_time_limit(120s)
  window = each((900, 1300), (800, 1000), (960, 1000))
  tab = about_to_clear_at_the_end(window)
  (x, y) = middle(box_of(tab, cottage))
  tab.pointer_down()
  point_at(tab, (x + 1.0, y))
  tab.pointer_up()
  expect changed_since(tab, Game(:banks)) == [cottage]
}

test "a finger that keeps level clears only its own row, though the town gains a rank on the way" {
  set_time_limit(120s)
  before = blueprints.nearly_a_busy_village()
  tab = open_paused(before, window: (430, 800), is_touched: true)
  (start, halfway) = (middle(box_of(tab, (8, 12))), middle(box_of(tab, (10, 12))))
  end = middle(box_of(tab, (14, 12)))
  tab.click("Clear")
  tab.click("Play")
  touch_at(tab, start)
  slide_to(tab, halfway)
  expect texts(tab, ".standing b") == ["Village"]
  wait(1300ms)
  expect texts(tab, ".standing b") == ["Busy village"]
  slide_to(tab, end)
  tab.finger_up()
  expect changed_since(tab, before) == [(11, 12)]
}

type Shift = wheel | narrower_window | pan | thousandth_day
type Press = mouse | landed_finger | sliding_finger

test "whatever moves the map under a press, only the squares that were aimed at change" {
  set_time_limit(120s)
  (shift, press) = (each(Shift.all), each(Press.all))
  var before = Game(:meadow)
  blueprints.run_until(edit before, 999)
  tab = open_paused(before, window: (344, 700))
  tab.set_reduced_motion(true)
  if shift == :thousandth_day { tab.click("Play") }
  if shift == :pan { tab.press_in(css(frame), "+") }
  tab.focus(map)

  // The pointer never leaves the square at (7, 5), as that was first drawn.
  (drawn, (x, y)) = (tab.bounding_box(map), middle(box_of(tab, (7, 5))))
  if press == :mouse {
    point_at(tab, (x - 6.0, y))
    tab.pointer_down()
  } else {
    touch_at(tab, (x - 6.0, y))
    if press == :sliding_finger { slide_to(tab, (x + 5.0, y)) }
  }

  match shift {
    :wheel => scroll_page(tab, 60.0)
    :narrower_window => tab.resize(320, 700)
    :pan => for _ in 0..3 { tab.press("up") }
    :thousandth_day => wait(1300ms)
  }

  expect tab.bounding_box(map) != drawn
  if press == :mouse {
    point_at(tab, (x + 6.0, y))
    tab.pointer_up()
  } else {
    slide_to(tab, (x + 6.0, y))
    tab.finger_up()
  }

  expect changed_since(tab, before) == [(7, 5)]
  tap_at(tab, middle(box_of(tab, (10, 6))))
  expect changed_since(tab, before) == [(7, 5), (10, 6)]
}

// Otherwise the second half of a double-click would find another square.
test "at the end of the page, the map keeps still as the panels below it shrink" {
  set_time_limit(120s)
  tab = about_to_clear_at_the_end((900, 1300))
  (drawn, depth) = (tab.bounding_box(map), scrolled(tab))
  tab.double_click(css("html"))
  expect changed_since(tab, Game(:banks)) == [cottage] and tab.bounding_box(map) == drawn

  // The room that they left goes once it's out of the window.
  for pixels in [-5000.0, 5000.0] { scroll_page(tab, pixels) }
  expect scrolled(tab) < depth
}
