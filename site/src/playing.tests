// What the page tests do on the map.
import json
import test_tabs { BrowserTab, css, open_blank_tab, open_tab }
import ./game { Game }
import ./shelf { Shelf }
import ./squares { Square }

pub const map = "Map of the town"
pub const frame = ".zoomable-frame"

pub fn open_paused() -> BrowserTab {
  tab = open_tab("/")
  tab.click("Pause")
  tab
}

// Saves a shelf that has only this game, as another tab would. A tab that's frozen, or busy with a
// day, doesn't hear of it.
pub fn store_game(tab: BrowserTab, game: Game, is_heard: Bool = true) -> ignorable Shelf {
  var shelf = Shelf()
  shelf.put(game)
  tab.store(:local, "towns", json.encode(shelf), is_heard: is_heard)
  shelf
}

pub fn open_saved(game: Game) -> BrowserTab {
  tab = open_blank_tab()
  store_game(tab, game)
  tab.visit("/")
  tab.click("Pause")
  tab
}

pub fn open_touch_screen(browser: Str = "tab") -> BrowserTab {
  tab = open_blank_tab(browser: browser)
  tab.add_touch_screen()
  tab.visit("/")
  tab.click("Pause")
  tab
}

pub fn stored_shelf(tab: BrowserTab) -> Shelf? {
  json.try_decode<Shelf>(try tab.stored(:local, "towns"))
}

pub fn stored_game(tab: BrowserTab) -> Game { (stored_shelf(tab) else Shelf()).latest() }

// A square is this wide in the map's own units, whatever the zoom.
pub const side = 48.0

fn middle_in_map(square: Square) -> (F64, F64) {
  ((F64(square.0) - 0.5) * side, (F64(square.1) - 0.5) * side)
}

pub fn point_at_square(tab: BrowserTab, square: Square) {
  (x, y) = middle_in_map(square)
  tab.point_at(map, x, y)
}

// `right` is how far the finger is from the square's middle, in the map's units.
pub fn touch_square(tab: BrowserTab, square: Square, right: F64 = 0.0, finger: Int = 1) {
  (x, y) = middle_in_map(square)
  tab.finger_down(map, x + right, y, finger: finger)
}

pub fn slide_to_square(tab: BrowserTab, square: Square, right: F64 = 0.0, finger: Int = 1) {
  (x, y) = middle_in_map(square)
  tab.finger_move(map, x + right, y, finger: finger)
}

// Presses on the first square, and lets go on the last.
pub fn drag_over(tab: BrowserTab, squares: [Square]) {
  for i, square in squares {
    point_at_square(tab, square)
    if i == 0 { tab.pointer_down() }
  }

  tab.pointer_up()
}

pub fn click_square(tab: BrowserTab, square: Square) { drag_over(tab, [square]) }

// The cursor first appears on the ford in Two Banks, where the lane tool makes a bridge.
pub fn bridge_the_ford(tab: BrowserTab) {
  tab.press_in(map, "down")
  tab.press("enter")
}

pub fn pass_days(tab: BrowserTab, days: Int) {
  for _ in 0..days { tab.click("Next day") }
}

pub fn texts(tab: BrowserTab, selector: Str) -> List<Text> { tab.texts(css(selector)) }
