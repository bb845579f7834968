import test_tabs { css, wait }
import ./blueprints
import ./game { Game }
import ./playing { pass_days, stored_game }
import ./screens { Screen, middle }

with test_tabs

fn click_at(screen: Screen, place: (F64, F64)) {
  screen.point_at(place)
  screen.tab.pointer_down()
  screen.tab.pointer_up()
}

// Double-clicks the button where it lies over this square.
fn double_click_over(screen: Screen, label: Str, column: Int, row: Int) {
  (button, square) = (screen.tab.bounding_box(label), screen.square(column, row))
  expect button.overlaps(square)
  x = (max(button.x, square.x) + min(button.x + button.width, square.x + square.width)) / 2.0
  y = (max(button.y, square.y) + min(button.y + button.height, square.y + square.height)) / 2.0
  screen.tab.point_at(label, x - button.x, y - button.y)
  screen.tab.double_click(label)
  expect screen.tab.count(css("dialog")) == 0
}

test "a double-click on a valley leaves the bakery behind it, and a later click clears that" {
  screen = screens.open(1366, 768)
  for label in ["Clear", "Valleys"] { screen.tab.click(label) }
  double_click_over(screen, "Two Banks", 9, 6)
  expect stored_game(screen.tab) == Game(:banks) and screen.tab.is_disabled("Undo")

  wait(2s)
  click_at(screen, middle(screen.square(9, 6)))
  expect screen.changed_since(Game(:banks)) == [(9, 6)]
}

test "a double-click on the charter's button leaves the cottage behind it" {
  set_time_limit(120s)
  before = blueprints.nearly_finished(:banks)
  screen = screens.open(1366, 768, game: before)
  screen.tab.click("Clear")
  pass_days(screen.tab, 8)
  expect before.town.land.at(blueprints.square(12, 12)) == :cottage
  double_click_over(screen, "Keep building", 12, 12)
  expect screen.changed_since(before).is_empty()
}
