// Zooms and pans the map while a building tool is held. The frame only does that for Look, since it
// would also pan under a lone finger, and zoom at two quick taps.
import extra/gestures { Motion }
import extra/zoomable { Zoom }
import extra/zoomable/zoom as zooming { Extent }
import ./sight

var pointers = gestures.Pointers.new()
var has_had_company = false

pub live pointer_count = @pointers.count()

// A pinch lasts until its last finger lifts.
pub live is_under_way = @has_had_company and @pointer_count > 0

pub fn press(event: PointerEvent, is_alone: Bool) {
  @pointers.press(in_window(event))
  @has_had_company = not is_alone
}

// Returns the zoom that follows the fingers.
pub fn move(event: PointerEvent, zoom: Zoom) -> Zoom {
  motion = @pointers.move(in_window(event)) else return zoom
  if not @is_under_way or not event.touch { return zoom }

  frame = sight.frame()
  var moved = copy zoom
  moved.follow(
    Motion { ..motion, x: motion.x - frame.x, y: motion.y - frame.y },
    Extent.new(frame.width, frame.width),
    Extent.new(frame.height, frame.height),
    sight.most_zoom,
  )
  moved
}

pub fn forget_pointer(event: PointerEvent) { @pointers.cancel(event) }

pub fn forget_all_pointers() { @pointers = gestures.Pointers.new() }

// An event's own `x` and `y` are measured from the map's corner, which a pinch moves.
fn in_window(event: PointerEvent) -> PointerEvent {
  PointerEvent { ..event, x: event.client_x, y: event.client_y }
}
