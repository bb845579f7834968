// Where the map lies on the screen, what part of it the player can see, and bringing a square into
// that. Everything here is in pixels from the window's top left corner.
import browser
import page { Rect }
import extra/zoomable { Zoom }
import ./grid { Spot }
import ./place { Place }

pub const most_zoom = 4.0

// What may be drawn over the map.
const covering = ".toast, .tip, .zoomable-buttons"

// A zoomed map goes on unseen outside its frame.
pub fn frame() -> Rect {
  page.rect(".zoomable-frame") else panic("the map is drawn in its frame")
}

// That's less than the window if the browser has magnified the page, or shows a keyboard.
pub fn viewport() -> browser.VisualViewport {
  window.visual_viewport else panic("the page is in a window")
}

pub type Sight { pub readonly map: Rect, frame: Rect, view: Rect, covers: List<Rect> }

pub fn Sight.now() -> Sight {
  shown = viewport()
  Sight {
    map: page.rect(".map") else panic("the map is drawn"),
    frame: frame(),
    view: Rect {
      x: shown.offset_left,
      y: shown.offset_top,
      width: shown.width,
      height: shown.height,
    },
    covers: document.query_selector_all(covering).filter_map(node => {
      box = (try node.as<browser.Element>()).get_bounding_client_rect()
      Rect { x: box.x, y: box.y, width: box.width, height: box.height }
    }),
  }
}

// As it will be once the map has glided to this zoom. The map has the same shape as its frame.
pub fn Sight.at(self, zoom: Zoom) -> Sight {
  (width, height) = (@frame.width * zoom.scale, @frame.height * zoom.scale)
  x = @frame.x + @frame.width / 2.0 - width * zoom.x
  y = @frame.y + @frame.height / 2.0 - height * zoom.y
  Sight { ..self, map: Rect { x, y, width, height } }
}

// The width and the height of a square.
fn Sight.sides(self) -> (F64, F64) {
  (@map.width / F64(grid.columns), @map.height / F64(grid.rows))
}

fn Sight.on_screen(self, place: Place) -> (F64, F64) {
  (width, height) = @sides()
  (@map.x + place.x * width, @map.y + place.y * height)
}

// This goes the other way. It's none if the player can't see any of the map there.
pub fn Sight.place_at(self, x: F64, y: F64) -> Place? {
  (width, height) = @sides()
  if @shows(x, y) { Place.at((x - @map.x) / width, (y - @map.y) / height) } else { none }
}

pub fn Sight.has(self, place: Place) -> Bool {
  (x, y) = @on_screen(place)
  @shows(x, y)
}

fn Sight.shows(self, x: F64, y: F64) -> Bool {
  holds(@frame, x, y) and holds(@view, x, y) and not @covers.any(cover => holds(cover, x, y))
}

pub fn holds(box: Rect, x: F64, y: F64) -> Bool {
  box.x <= x < box.x + box.width and box.y <= y < box.y + box.height
}

// Pans from this zoom just far enough to show the whole square.
pub fn Sight.panned_to(self, zoom: Zoom, spot: Spot) -> Zoom {
  settled = @at(zoom)
  (right, down) = settled.overhang(spot, @frame)
  Zoom.new(zoom.scale, zoom.x + right / settled.map.width, zoom.y + down / settled.map.height)
}

// Scrolls the page just far enough to show the whole square. It never scrolls sideways.
pub fn Sight.scroll_to(self, spot: Spot) {
  (_, down) = @overhang(spot, @view)
  window.scroll_by(top: if down > 0.0 { down.ceil() } else { down.floor() }, behavior: :instant)
}

// How far a square sticks out of a box, to the right and downward. Left and up are negative.
fn Sight.overhang(self, spot: Spot, box: Rect) -> (F64, F64) {
  (x, y) = @on_screen(Place.corner_of(spot))
  (width, height) = @sides()
  (beyond(x - box.x, width, box.width), beyond(y - box.y, height, box.height))
}

fn beyond(start: F64, length: F64, room: F64) -> F64 {
  min(start, 0.0) + max(start + length - room, 0.0)
}
