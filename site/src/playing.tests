// What the page tests do, and what they read back. squares.tests says how a square is named.
import json
import test_tabs { BoundingBox, BrowserTab, css, open_blank_tab }
import ./game { Game }
import ./grid
import ./shelf { Shelf }
import ./squares { Square, square_of }

pub const map = "Map of the town"
pub const frame = ".zoomable-frame"

// Opening the page, and what's saved

// A width and a height, in pixels.
pub type WindowSize = (Int, Int)

// Without a game, the browser has nothing saved, so the page shows a new Two Banks.
pub fn open_paused(
  game: Game? = none,
  window: WindowSize? = none,
  is_touched: Bool = false,
  browser: Str = "tab",
) -> BrowserTab {
  tab = open_blank_tab(browser: browser)
  if is_touched { tab.add_touch_screen() }
  if window is some((width, height)) { tab.resize(width, height) }
  if game is some(saved) { store_game(tab, saved) }
  tab.visit("/")
  tab.click("Pause")
  tab
}

// At four times the size, only columns 7 to 12 and rows 5 to 8 are in the frame.
pub fn open_zoomed() -> BrowserTab {
  tab = open_paused()
  tab.set_reduced_motion(true)
  for _ in 0..2 { tab.press_in(css(frame), "+") }
  tab
}

// Saves a shelf that has only this game, as another tab would. A tab that's frozen, or busy with a
// day, doesn't hear of it.
pub fn store_game(tab: BrowserTab, game: Game, is_heard: Bool = true) -> ignorable Shelf {
  var shelf = Shelf()
  shelf.put(game)
  tab.store(:local, "towns", json.encode(shelf), is_heard: is_heard)
  shelf
}

pub fn stored_shelf(tab: BrowserTab) -> Shelf? {
  json.try_decode<Shelf>(try tab.stored(:local, "towns"))
}

pub fn stored_game(tab: BrowserTab) -> Game { (stored_shelf(tab) else Shelf()).latest() }

// The squares that aren't as they were in `before`.
pub fn changed_since(tab: BrowserTab, before: Game) -> List<Square> {
  land = stored_game(tab).town.land
  List
    .filled_by(grid.size, spot => spot)
    .filter(spot => land.at(spot) != before.town.land.at(spot))
    .map(spot => square_of(spot))
}

pub fn pass_days(tab: BrowserTab, days: Int) {
  for _ in 0..days { tab.click("Next day") }
}

pub fn texts(tab: BrowserTab, selector: Str) -> List<Text> { tab.texts(css(selector)) }

// Pressing a square, wherever the map is now

// A square is this wide in the map's own units, whatever the zoom.
pub const side = 48.0

fn middle_in_map(square: Square) -> (F64, F64) {
  ((F64(square.0) - 0.5) * side, (F64(square.1) - 0.5) * side)
}

pub fn point_at_square(tab: BrowserTab, square: Square) {
  (x, y) = middle_in_map(square)
  tab.point_at(map, x, y)
}

// Presses on the first square, and lets go on the last.
pub fn drag_over(tab: BrowserTab, squares: [Square]) {
  for i, square in squares {
    point_at_square(tab, square)
    if i == 0 { tab.pointer_down() }
  }

  tab.pointer_up()
}

pub fn click_square(tab: BrowserTab, square: Square) { drag_over(tab, [square]) }

// `right` is how far the finger is from the square's middle, in the map's units.
pub fn touch_square(tab: BrowserTab, square: Square, right: F64 = 0.0, finger: Int = 1) {
  (x, y) = middle_in_map(square)
  tab.finger_down(map, x + right, y, finger: finger)
}

pub fn slide_to_square(tab: BrowserTab, square: Square, right: F64 = 0.0, finger: Int = 1) {
  (x, y) = middle_in_map(square)
  tab.finger_move(map, x + right, y, finger: finger)
}

// The cursor first appears on the ford in Two Banks, where the lane tool makes a bridge.
pub fn bridge_the_ford(tab: BrowserTab) {
  tab.press_in(map, "down")
  tab.press("enter")
}

// Where things are in the window. This goes by what the browser has drawn, and knows nothing of the
// page's own sums.

// In pixels from the window's top left corner.
pub type Position = (F64, F64)

pub fn box_of(tab: BrowserTab, square: Square) -> BoundingBox {
  box_in(tab.bounding_box(map), square)
}

// Where a square is, with the map `drawn` there.
pub fn box_in(drawn: BoundingBox, square: Square) -> BoundingBox {
  width = drawn.width / F64(grid.columns)
  (x, y) = (drawn.x + width * F64(square.0 - 1), drawn.y + width * F64(square.1 - 1))
  BoundingBox { x, y, width, height: width }
}

pub fn middle(box: BoundingBox) -> Position { (box.x + box.width / 2.0, box.y + box.height / 2.0) }

// A page scrolls by whole pixels, so the box may stick out by part of one.
pub fn is_all_shown(box: BoundingBox, window: WindowSize) -> Bool {
  box.x > -1.0
    and box.x + box.width < F64(window.0) + 1.0
    and box.y > -1.0
    and box.y + box.height < F64(window.1) + 1.0
}

pub fn scroll_page(tab: BrowserTab, pixels: F64) { tab.scroll_by(css("html"), 0.0, pixels) }

pub fn scrolled(tab: BrowserTab) -> F64 { -tab.bounding_box(css("html")).y }

// Pressing a position in the window, whatever is there now

// What a pointer can reach: the front dialog with its backdrop, or else the page.
pub fn front(tab: BrowserTab) -> Text {
  css(["dialog.confirm", "dialog"].first_where(layer => tab.count(css(layer)) > 0) else "html")
}

fn in_front(tab: BrowserTab, position: Position) -> (Text, F64, F64) {
  target = front(tab)
  box = tab.bounding_box(target)
  (target, position.0 - box.x, position.1 - box.y)
}

pub fn point_at(tab: BrowserTab, position: Position) {
  (target, x, y) = in_front(tab, position)
  tab.point_at(target, x, y)
}

pub fn click_at(tab: BrowserTab, position: Position) {
  point_at(tab, position)
  tab.pointer_down()
  tab.pointer_up()
}

pub fn touch_at(tab: BrowserTab, position: Position) {
  (target, x, y) = in_front(tab, position)
  tab.finger_down(target, x, y)
}

pub fn slide_to(tab: BrowserTab, position: Position) {
  (target, x, y) = in_front(tab, position)
  tab.finger_move(target, x, y)
}

pub fn tap_at(tab: BrowserTab, position: Position) {
  touch_at(tab, position)
  tab.finger_up()
}
