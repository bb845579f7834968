// A finger that has landed alone, and may yet turn out to be half of a pinch.
import ./place { Place }
import ./session

// A finger that moves more than this many pixels of the screen is dragging.
const drag_distance = 10.0

// `x` and `y` are in the window, and `town_number` says which town it landed in.
pub type Landing { pub readonly place: Place, x: F64, y: F64, pub readonly town_number: Int }

pub fn Landing.new(event: PointerEvent, place: Place) -> Landing {
  Landing { place, x: event.client_x, y: event.client_y, town_number: session.town_number }
}

pub fn Landing.is_dragged_by(self, event: PointerEvent) -> Bool {
  (event.client_x - @x).hypot(event.client_y - @y) > drag_distance
}
