// What part of the map the player can see, and bringing a square into it.
import browser
import page { Rect }
import extra/zoomable { Zoom }
import ./grid { Spot }
import ./place { Place }

pub const most_zoom = 4.0

// What may be drawn over the map.
const covering = ".toast, .tip, .zoomable-buttons"

// Where things are on the screen. A zoomed map goes on unseen outside its frame.
pub type Sight { pub readonly map: Rect, frame: Rect, view: Rect, covers: List<Rect> }

pub fn Sight.now() -> Sight {
  // That's less than the window if the browser has magnified the page, or shows a keyboard.
  shown = window.visual_viewport else panic("the page is in a window")
  Sight {
    map: page.rect(".map") else panic("the map is drawn"),
    frame: page.rect(".zoomable-frame") else panic("the map is drawn in its frame"),
    view: Rect {
      x: shown.offset_left,
      y: shown.offset_top,
      width: shown.width,
      height: shown.height,
    },
    covers: document.query_selector_all(covering).filter_map(node => {
      box = (try node.as<browser.Element>()).get_bounding_client_rect()
      Rect { x: box.x, y: box.y, width: box.width, height: box.height }
    }),
  }
}

// As it will be once the map has glided to this zoom. The map has the same shape as its frame.
pub fn Sight.at(zoom: Zoom) -> Sight {
  var sight = Sight.now()
  frame = copy sight.frame
  (width, height) = (frame.width * zoom.scale, frame.height * zoom.scale)
  x = frame.x + frame.width / 2.0 - width * zoom.x
  y = frame.y + frame.height / 2.0 - height * zoom.y
  sight.map = Rect { x, y, width, height }
  sight
}

pub fn Sight.has(self, place: Place) -> Bool {
  (x, y) = @on_screen(place)
  holds(@frame, x, y) and holds(@view, x, y) and not @covers.any(cover => holds(cover, x, y))
}

fn Sight.on_screen(self, place: Place) -> (F64, F64) {
  (@map.x + place.x * @side(), @map.y + place.y * @side())
}

fn Sight.side(self) -> F64 { @map.width / F64(grid.columns) }

pub fn holds(box: Rect, x: F64, y: F64) -> Bool {
  box.x <= x < box.x + box.width and box.y <= y < box.y + box.height
}

// Scrolls the page just far enough to show the whole square. It never scrolls sideways.
pub fn Sight.scroll_to(self, spot: Spot) {
  top = @on_screen(Place.middle_of(spot)).1 - @side() / 2.0
  above = (@view.y - top).ceil()
  below = (top + @side() - @view.y - @view.height).ceil()
  window.scroll_by(top: max(below, 0.0) - max(above, 0.0), behavior: :instant)
}

// Pans just far enough to show the whole square.
pub fn panned_to(zoom: Zoom, spot: Spot) -> Zoom {
  Zoom.new(
    zoom.scale,
    pan(zoom.x, reach(zoom), grid.column(spot), grid.columns),
    pan(zoom.y, reach(zoom), grid.row(spot), grid.rows),
  )
}

// How far it is from the middle of the frame to its edge, where 1 is the whole map.
fn reach(zoom: Zoom) -> F64 { 0.5 / zoom.scale }

fn middle(index: Int, count: Int) -> F64 { (F64(index) + 0.5) / F64(count) }

fn pan(from: F64, to_edge: F64, index: Int, count: Int) -> F64 {
  slack = to_edge - 0.5 / F64(count)
  max(middle(index, count) - slack, min(from, middle(index, count) + slack))
}
