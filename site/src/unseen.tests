// Squares that are out of the window, or under something that's drawn over the map.
import test_tabs
import ./game { Game }
import ./playing { map, texts }
import ./screens

with test_tabs

test "the arrows keep the cursor in the window, and Enter does nothing once it's scrolled away" {
  set_time_limit(120s)
  screen = screens.open(911, 433)
  tab = screen.tab
  tab.focus(map)
  screen.scroll_by(-5000.0)
  for key in ["down", "right", "down", "down", "down", "down", "down"] { tab.press(key) }
  expect screen.shows_all_of(screen.square(11, 12))
  tab.press("enter")
  expect screen.changed_since(Game(:banks)) == [(11, 12)]

  for _ in 0..11 { tab.press("up") }
  expect screen.shows_all_of(screen.square(11, 1))
  screen.scroll_by(100.0)
  for _ in 0..2 { tab.press("enter") }
  expect texts(tab, ".square") == ["Grass, column 11, row 1"]
  expect screen.changed_since(Game(:banks)) == [(11, 12)]
}
