// The ground: grass, water, woods, rocks, and the lanes and bridges that cross it.
import ../grid { Spot }
import ../land { Land }
import ../shapes

pub view Ground(land: Land) {
  live water = shapes.blob(land.spots_with(:water) + land.spots_with(:bridge), overflows: true)

  <defs>
    <pattern id="mown" width="96" height="96" patternUnits="userSpaceOnUse">
      <path class="mown" d="M0 0h48v96h48v-48h-96z"/>
    </pattern>
  </defs>
  <rect class="grass" width={shapes.width} height={shapes.height}/>
  <rect fill="url(#mown)" width={shapes.width} height={shapes.height}/>
  for spot in land.spots_with(:grass) {
    if shapes.variety(spot, 4) == 0 { <Tuft spot={spot}/> }
  }
  <path class="shore" d={@water}/>
  <path class="shallows" d={@water}/>
  <path class="water" d={@water}/>
  for spot in land.spots_with(:water) {
    if shapes.variety(spot, 2) == 0 {
      <path
        class="ripple"
        transform={shapes.transform(spot)}
        d="M-10 -3q3 -4 6 0t6 0M-2 6q3 -4 6 0t6 0"
      />
    }
  }
}

view Tuft(spot: Spot) {
  live (x, y) =
    (shapes.x(spot) - 14 + shapes.variety(spot, 27), shapes.y(spot) - 8 + shapes.variety(spot, 23))

  <path class="tuft" d="M{@x} {@y}l-3 -5m3 5v-7m0 7l3 -5"/>
  if shapes.variety(spot, 3) == 0 { <circle class="daisy" cx={@x + 9} cy={@y + 2} r="1.8"/> }
}

fn lanes_beside(land: Land, spot: Spot) -> List<Spot> {
  grid.neighbors(spot).filter(other => land.at(other).is_walkable())
}

pub view Lanes(land: Land) {
  live lanes = shapes.blob(land.spots_with(:lane) + land.spots_with(:bridge))
  live doorsteps = (land.spots_with(:cottage) + land.spots_with(:storefront))
    .map(spot => lanes_beside(land, spot).map(lane => shapes.through([spot, lane])).join(""))
    .join("")
  live decks = land.spots_with(:bridge).map(spot => bridge_deck(land, spot))

  <path class="verge" d={@lanes}/>
  <path class="doorsteps" d={@doorsteps}/>
  <path class="lanes" d={@lanes}/>

  // All the rails go down first, so that none lies across the next bridge's deck.
  <path class="rails" d={@decks.join("")}/>
  for deck in @decks {
    <g class="bridge">
      <path class="deck" d={deck}/>
      <path class="planks" d={deck}/>
    </g>
  }
}

// A bridge runs from each lane beside it to each other. With fewer than two, it lies straight
// across its square.
fn bridge_deck(land: Land, spot: Spot) -> Text {
  ends = lanes_beside(land, spot)
  (x, y) = (shapes.x(spot), shapes.y(spot))
  if ends.size < 2 {
    is_upright = ends.any(end => shapes.x(end) == x)
    return if is_upright { "M{x} {y - 24}v48" } else { "M{x - 24} {y}h48" }
  }

  edges = ends.map(end => "{(x + shapes.x(end)) / 2} {(y + shapes.y(end)) / 2}")
  edges[1..].map(edge => "M{edges[0]}L{x} {y}L{edge}").join("")
}

pub view Wilds(land: Land) {
  for spot in land.spots_with(:rocks) {
    <g transform="{shapes.transform(spot)} scale({1 - 2 * shapes.variety(spot, 2)} 1)">
      <ellipse class="shadow" cy="14" rx="22" ry="6"/>
      <path class="rock" d="M-21 14l4 -18l11 -13l12 5l8 14l1 12z"/>
      <path class="rock lit" d="M-17 -4l11 -13l12 5l-7 9l-7 17h-13z"/>
      <path class="rock pebble" d="M5 17l3 -10l9 -2l6 12z"/>
    </g>
  }
  for spot in land.spots_with(:woods) {
    <g class="tree-{shapes.variety(spot, 3)}" transform={shapes.transform(spot)}>
      <ellipse class="shadow" cy="18" rx="16" ry="5"/>
      <rect class="trunk" x="-3" y="6" width="6" height="13" rx="2"/>
      if shapes.variety(spot, 3) == 0 {
        <path class="leaves" d="M0 -26l12 17h-5l11 20h-36l11 -20h-5z"/>
        <path class="sunlit" d="M0 -26v37h-18l11 -20h-5z"/>
      } else {
        <path class="leaves" d="M-10 11a11 11 0 0 1 -4 -20a14 14 0 0 1 28 0a11 11 0 0 1 -4 20z"/>
        <circle class="sunlit" cx="-4" cy="-10" r="8"/>
      }
    </g>
  }
}
