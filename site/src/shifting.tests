// A map that moves on the screen while it's being pressed.
import test_tabs { css, wait }
import ./blueprints
import ./game { Game }
import ./playing { click_square, frame, map, texts }
import ./screens { Screen, middle }

with test_tabs

// The details of the cottage at (9, 8) make the page longer, and the pointer is on that cottage.
fn about_to_clear_at_the_end(width: Int, height: Int) -> Screen {
  screen = screens.open(width, height)
  click_square(screen.tab, (9, 8))
  screen.scroll_by(5000.0)
  screen.tab.click("Clear")
  screen.point_at(middle(screen.square(9, 8)))
  screen
}

test "at the end of the page, a click that slips a pixel clears only the cottage that it's on" {
  set_time_limit(120s)
  (width, height) = each((900, 1300), (800, 1000), (960, 1000))
  screen = about_to_clear_at_the_end(width, height)
  (x, y) = middle(screen.square(9, 8))
  screen.tab.pointer_down()
  screen.point_at((x + 1.0, y))
  screen.tab.pointer_up()
  expect screen.changed_since(Game(:banks)) == [(9, 8)]
}

test "a finger that keeps level clears only its own row, though the town gains a rank on the way" {
  set_time_limit(120s)
  before = blueprints.nearly_a_busy_village()
  screen = screens.open(430, 800, game: before, is_touched: true)
  (start, halfway) = (middle(screen.square(8, 12)), middle(screen.square(10, 12)))
  end = middle(screen.square(14, 12))
  screen.tab.click("Clear")
  screen.tab.click("Play")
  screen.finger_down(start)
  screen.finger_move(halfway)
  expect texts(screen.tab, ".standing b") == ["Village"]
  wait(1300ms)
  expect texts(screen.tab, ".standing b") == ["Busy village"]
  screen.finger_move(end)
  screen.tab.finger_up()
  expect screen.changed_since(before) == [(11, 12)]
}

type Shift = wheel | narrower_window | pan | thousandth_day
type Press = mouse | landed_finger | sliding_finger

test "whatever moves the map under a press, only the squares that were aimed at change" {
  set_time_limit(120s)
  (shift, press) = (each(Shift.all), each(Press.all))
  var before = Game(:meadow)
  blueprints.run_until(edit before, 999)
  screen = screens.open(344, 700, game: before)
  tab = screen.tab
  tab.set_reduced_motion(true)
  if shift == :thousandth_day { tab.click("Play") }
  if shift == :pan { tab.press_in(css(frame), "+") }
  tab.focus(map)

  // The pointer never leaves the square at (7, 5), as that was first drawn.
  (drawn, (x, y)) = (tab.bounding_box(map), middle(screen.square(7, 5)))
  if press == :mouse {
    screen.point_at((x - 6.0, y))
    tab.pointer_down()
  } else {
    screen.finger_down((x - 6.0, y))
    if press == :sliding_finger { screen.finger_move((x + 5.0, y)) }
  }

  match shift {
    :wheel => screen.scroll_by(60.0)
    :narrower_window => tab.resize(320, 700)
    :pan => for _ in 0..3 { tab.press("up") }
    :thousandth_day => wait(1300ms)
  }

  expect tab.bounding_box(map) != drawn
  if press == :mouse {
    screen.point_at((x + 6.0, y))
    tab.pointer_up()
  } else {
    screen.finger_move((x + 6.0, y))
    tab.finger_up()
  }

  expect screen.changed_since(before) == [(7, 5)]
  screen.tap(middle(screen.square(10, 6)))
  expect screen.changed_since(before) == [(7, 5), (10, 6)]
}

// Otherwise the second half of a double-click would find another square.
test "at the end of the page, the map keeps still as the panels below it shrink" {
  set_time_limit(120s)
  screen = about_to_clear_at_the_end(900, 1300)
  (drawn, scrolled) = (screen.tab.bounding_box(map), screen.scrolled())
  screen.tab.double_click(css("html"))
  expect screen.changed_since(Game(:banks)) == [(9, 8)] and screen.tab.bounding_box(map) == drawn

  // The room that they left goes once it's out of the window.
  for pixels in [-5000.0, 5000.0] { screen.scroll_by(pixels) }
  expect screen.scrolled() < scrolled
}
