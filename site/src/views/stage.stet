// The frame round the map, in which it can be zoomed and panned. That matters most on a phone.
import browser
import extra/zoomable { Zoom, Zoomable }
import ../cursor
import ../grid { Spot }
import ../hand
import ../names
import ../pinch
import ../session
import ../sight
import ./map { TownMap }

pub view Stage() {
  var zoom = Zoom.new()
  var is_page_magnified = false

  task follow_magnification {
    shown = sight.viewport()
    loop {
      // A page that's pinched back may stop a hair short of its own size.
      @is_page_magnified = shown.scale > 1.01
      _ = await shown.next_resize()
    }
  }

  // With Look the frame takes over a pointer that's down, so the rest of a touch is heard out here.
  <div
    class="stage"
    class.zoomed={@zoom.scale > 1.0}
    class.magnified={@is_page_magnified}
    class.pinched={pinch.is_under_way}
    on.pointermove={hand.begin_if_dragged(event)}
    on.pointerup={hand.lift(event)}
    on.pointercancel={hand.forget_pointer(event)}
  >
    <Zoomable label="Zoom and pan the map" most={sight.most_zoom} zoom={edit @zoom}>
      <TownMap zoom={edit @zoom}/>
    </Zoomable>
    <small class="muted">
      if @zoom.scale > 1.0 {
        "Drag with Look to move about."
      } else {
        "Zoom in for easier building."
      }
    </small>
    <p class="sr-only square" role="status">
      if cursor.spot is some(spot) { {describe(spot)} }
    </p>
  </div>
}

// What a screen reader says as the cursor moves.
fn describe(spot: Spot) -> Text {
  shop = session.town.shops.get(spot).map(one => names.keeper_and_trade(one))
  "{shop else session.land.at(spot).label}, column {grid.column(spot) + 1}, row {grid.row(spot) + 1}"
}
