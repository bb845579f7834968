// What part of the map is in its frame. The two have the same shape, and a place is measured from 0
// to 1 across or down the map.
import extra/zoomable { Zoom }
import ./grid { Spot }

pub const most_zoom = 4.0

pub fn has_point(zoom: Zoom, across: F64, down: F64) -> Bool {
  (across - zoom.x).abs() <= reach(zoom) and (down - zoom.y).abs() <= reach(zoom)
}

pub fn has_middle_of(zoom: Zoom, spot: Spot) -> Bool {
  has_point(zoom, middle(grid.column(spot), grid.columns), middle(grid.row(spot), grid.rows))
}

// Pans just far enough to show the whole square.
pub fn panned_to(zoom: Zoom, spot: Spot) -> Zoom {
  Zoom.new(
    zoom.scale,
    pan(zoom.x, reach(zoom), grid.column(spot), grid.columns),
    pan(zoom.y, reach(zoom), grid.row(spot), grid.rows),
  )
}

// How far it is from the middle of the frame to its edge.
fn reach(zoom: Zoom) -> F64 { 0.5 / zoom.scale }

fn middle(index: Int, count: Int) -> F64 { (F64(index) + 0.5) / F64(count) }

fn pan(from: F64, to_edge: F64, index: Int, count: Int) -> F64 {
  slack = to_edge - 0.5 / F64(count)
  max(middle(index, count) - slack, min(from, middle(index, count) + slack))
}
