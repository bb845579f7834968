// A map that moves on the screen while it's being pressed.
import test_tabs { css, wait }
import ./blueprints
import ./game { Game }
import ./playing { texts }
import ./screens { Screen, middle }

with test_tabs

// The details of the cottage at (9, 8) make the page longer, and the pointer is on that cottage.
fn about_to_clear_at_the_end(width: Int, height: Int) -> Screen {
  screen = screens.open(width, height)
  playing.click_square(screen.tab, 8, 7)
  screen.scroll_by(5000.0)
  screen.tab.click("Clear")
  screen.point_at(middle(screen.square(9, 8)))
  screen
}

test "at the end of the page, a click that slips a pixel clears only the cottage that it's on" {
  set_time_limit(120s)
  (width, height) = each((900, 1300), (800, 1000), (960, 1000))
  screen = about_to_clear_at_the_end(width, height)
  (x, y) = middle(screen.square(9, 8))
  screen.tab.pointer_down()
  screen.point_at((x + 1.0, y))
  screen.tab.pointer_up()
  expect screen.changed_since(Game(:banks)) == [(9, 8)]
}

test "a finger that keeps level clears only its own row, though the town gains a rank on the way" {
  set_time_limit(120s)
  before = blueprints.nearly_a_busy_village()
  screen = screens.open(430, 800, game: before, is_touched: true)
  (start, halfway) = (middle(screen.square(8, 12)), middle(screen.square(10, 12)))
  end = middle(screen.square(14, 12))
  screen.tab.click("Clear")
  screen.tab.click("Play")
  screen.finger_down(start)
  screen.finger_move(halfway)
  expect texts(screen.tab, ".standing b") == ["Village"]
  wait(1300ms)
  expect texts(screen.tab, ".standing b") == ["Busy village"]
  screen.finger_move(end)
  screen.tab.finger_up()
  expect screen.changed_since(before) == [(11, 12)]
}
