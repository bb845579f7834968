// What the page tests do in a window of a given size. A place is in pixels from the window's top
// left corner, and all of it goes by where the browser has drawn things.
import test_tabs { BoundingBox, BrowserTab, css, open_blank_tab }
import ./game { Game }
import ./grid
import ./playing { map, store_game, stored_game }

pub data Screen { tab: BrowserTab, width: F64, height: F64 }

// The town is paused, and the page is scrolled to its top.
pub fn open(
  width: Int,
  height: Int,
  game: Game = Game(:banks),
  is_touched: Bool = false,
) -> Screen {
  tab = open_blank_tab()
  if is_touched { tab.add_touch_screen() }
  tab.resize(width, height)
  store_game(tab, game)
  tab.visit("/")
  tab.click("Pause")
  Screen { tab, width: F64(width), height: F64(height) }
}

// Columns and rows are counted from 1 here.
pub fn Screen.square(self, column: Int, row: Int) -> BoundingBox {
  drawn = @tab.bounding_box(map)
  side = drawn.width / 18.0
  (x, y) = (drawn.x + side * F64(column - 1), drawn.y + side * F64(row - 1))
  BoundingBox { x, y, width: side, height: side }
}

pub fn middle(box: BoundingBox) -> (F64, F64) {
  (box.x + box.width / 2.0, box.y + box.height / 2.0)
}

// A page scrolls by whole pixels, so the box may stick out by part of one.
pub fn Screen.shows_all_of(self, box: BoundingBox) -> Bool {
  box.x > -1.0
    and box.x + box.width < @width + 1.0
    and box.y > -1.0
    and box.y + box.height < @height + 1.0
}

pub fn Screen.scrolled(self) -> F64 { -@tab.bounding_box(css("html")).y }

// What a pointer can reach: the front dialog with its backdrop, or else the page.
pub fn Screen.front(self) -> Text {
  css(["dialog.confirm", "dialog"].first_where(layer => @tab.count(css(layer)) > 0) else "html")
}

fn Screen.in_front(self, place: (F64, F64)) -> (Text, F64, F64) {
  target = @front()
  box = @tab.bounding_box(target)
  (target, place.0 - box.x, place.1 - box.y)
}

pub fn Screen.point_at(self, place: (F64, F64)) {
  (target, x, y) = @in_front(place)
  @tab.point_at(target, x, y)
}

pub fn Screen.finger_down(self, place: (F64, F64)) {
  (target, x, y) = @in_front(place)
  @tab.finger_down(target, x, y)
}

pub fn Screen.finger_move(self, place: (F64, F64)) {
  (target, x, y) = @in_front(place)
  @tab.finger_move(target, x, y)
}

pub fn Screen.tap(self, place: (F64, F64)) {
  @finger_down(place)
  @tab.finger_up()
}

pub fn Screen.scroll_by(self, pixels: F64) { @tab.scroll_by(css("html"), 0.0, pixels) }

// The columns and rows of the squares that aren't as they were in `before`.
pub fn Screen.changed_since(self, before: Game) -> List<(Int, Int)> {
  land = stored_game(@tab).town.land
  List
    .filled_by(grid.size, spot => spot)
    .filter(spot => land.at(spot) != before.town.land.at(spot))
    .map(spot => (spot % 18 + 1, spot / 18 + 1))
}
