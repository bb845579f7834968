// The frame round the map, in which it can be zoomed and panned. That matters most on a phone.
import extra/zoomable { Zoom, Zoomable }
import ./map { TownMap }

pub view Stage() {
  var zoom = Zoom.new()

  <div class="stage" class.zoomed={@zoom.scale > 1.0}>
    <Zoomable label="Zoom and pan the map" most={4.0} zoom={edit @zoom}><TownMap/></Zoomable>
    <small class="muted">
      if @zoom.scale > 1.0 {
        "Drag with Look to move about."
      } else {
        "Zoom in for easier building."
      }
    </small>
  </div>
}
