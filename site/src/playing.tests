// What the page tests do on the map.
import json
import test_tabs { BrowserTab, css, open_blank_tab, open_tab }
import ./game { Game }
import ./shelf { Shelf }

pub const map = "Map of the town"
pub const frame = ".zoomable-frame"

pub fn open_paused() -> BrowserTab {
  tab = open_tab("/")
  tab.click("Pause")
  tab
}

// Saves a shelf that has only this game, as another tab would. A tab that's frozen, or busy with a
// day, doesn't hear of it.
pub fn store_game(tab: BrowserTab, game: Game, is_heard: Bool = true) -> ignorable Shelf {
  var shelf = Shelf()
  shelf.put(game)
  tab.store(:local, "towns", json.encode(shelf), is_heard: is_heard)
  shelf
}

pub fn open_saved(game: Game) -> BrowserTab {
  tab = open_blank_tab()
  store_game(tab, game)
  tab.visit("/")
  tab.click("Pause")
  tab
}

pub fn open_touch_screen(browser: Str = "tab") -> BrowserTab {
  tab = open_blank_tab(browser: browser)
  tab.add_touch_screen()
  tab.visit("/")
  tab.click("Pause")
  tab
}

pub fn stored_shelf(tab: BrowserTab) -> Shelf? {
  json.try_decode<Shelf>(try tab.stored(:local, "towns"))
}

pub fn stored_game(tab: BrowserTab) -> Game { (stored_shelf(tab) else Shelf()).latest() }

pub fn point_at_square(tab: BrowserTab, column: Int, row: Int) {
  tab.point_at(map, F64(column * 48 + 24), F64(row * 48 + 24))
}

// Presses on the first square, and lets go on the last.
pub fn drag_over(tab: BrowserTab, squares: [(Int, Int)]) {
  for i, (column, row) in squares {
    point_at_square(tab, column, row)
    if i == 0 { tab.pointer_down() }
  }

  tab.pointer_up()
}

pub fn click_square(tab: BrowserTab, column: Int, row: Int) { drag_over(tab, [(column, row)]) }

// The cursor first appears on the ford in Two Banks, where the lane tool makes a bridge.
pub fn bridge_the_ford(tab: BrowserTab) {
  tab.press_in(map, "down")
  tab.press("enter")
}

pub fn pass_days(tab: BrowserTab, days: Int) {
  for _ in 0..days { tab.click("Next day") }
}

pub fn texts(tab: BrowserTab, selector: Str) -> List<Text> { tab.texts(css(selector)) }
