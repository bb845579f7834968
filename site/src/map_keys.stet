// The arrows and Enter, on the map.
import extra/zoomable { Zoom }
import ./cursor
import ./grid
import ./hand
import ./place { Place }
import ./sight { Sight }

// Returns the zoom, panned to keep the cursor in its frame.
pub fn press(event: KeyEvent, zoom: Zoom) -> Zoom {
  panned = match event.key {
    "ArrowLeft" => nudge(-1, 0, zoom)
    "ArrowRight" => nudge(1, 0, zoom)
    "ArrowUp" => nudge(0, -1, zoom)
    "ArrowDown" => nudge(0, 1, zoom)
    "Enter" | " " => use_at_cursor(zoom)
    else => return zoom
  }

  event.prevent_default()
  event.stop_propagation()
  panned
}

// The first key only brings the cursor up, in the middle of the map.
fn nudge(right: Int, down: Int, zoom: Zoom) -> Zoom {
  to = if cursor.spot is some(spot) {
    grid.shifted(spot, right, down) else spot
  } else {
    grid.middle
  }

  cursor.follow_keys(to)
  seen = Sight.now()
  panned = seen.panned_to(zoom, to)
  seen.at(panned).scroll_to(to)
  panned
}

fn use_at_cursor(zoom: Zoom) -> Zoom {
  spot = cursor.spot else return nudge(0, 0, zoom)
  seen = Sight.now()
  hand.use_once(Place.middle_of(spot), seen.at(zoom))
  seen.panned_to(zoom, spot)
}
