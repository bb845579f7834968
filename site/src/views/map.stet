// The town, seen from above.
import ../grid { Spot }
import ../hand
import ../session
import ../shapes
import ./buildings { Cottage, EmptyStorefront, OpenShop }
import ./scenery

pub view TownMap() {
  <svg
    class="map tool-{hand.tool.name}"
    viewBox="0 0 {shapes.width} {shapes.height}"
    role="application"
    aria-label="Map of the town"
    aria-description="The arrow keys move over the map, and Enter uses the tool."
    tabindex="0"
    on.pointerdown={hand.press(event)}
    on.pointermove={hand.move(event)}
    on.pointerup={hand.lift(event)}
    on.pointercancel={hand.lift(event)}
    on.pointerleave={hand.leave()}
    on.keydown={hand.press_key(event)}
  >
    <scenery.Ground land={session.land}/>
    <scenery.Lanes land={session.land}/>
    <scenery.Wilds land={session.land}/>
    for spot in session.land.spots_with(:cottage) {
      <g class="cottage" transform={shapes.place(spot)}>
        <Cottage style={shapes.variety(spot, 3)}/>
      </g>
    }
    for spot in session.land.spots_with(:storefront) {
      <g class="storefront" transform={shapes.place(spot)}>
        if session.town.shops.get(spot) is some(shop) {
          <OpenShop shop={shop}/>
        } else {
          <EmptyStorefront/>
        }
      </g>
    }
    if hand.cursor is some(spot) { <Cursor spot={spot}/> }
  </svg>
}

// An outline round the square that's pointed at, with a faint copy of what would be built there.
view Cursor(spot: Spot) {
  live can_work = hand.tool.work is some(work) and session.game.refusal(work, spot) is none

  <g class="cursor" class.can-work={@can_work} transform={shapes.place(spot)}>
    <rect x="-23" y="-23" width="46" height="46" rx="9"/>
    if @can_work {
      <g class="ghost-piece">
        match hand.tool {
          :cottage => <Cottage style={shapes.variety(spot, 3)}/>
          :storefront => <EmptyStorefront/>
          :lane => <circle r="11"/>
          :clear | :look => <path d="M-10 -10l20 20m0 -20l-20 20"/>
        }
      </g>
    }
  </g>
}
