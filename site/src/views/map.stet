// The town, seen from above.
import extra/zoomable { Zoom }
import ../advice
import ../cursor
import ../focus
import ../grid { Spot }
import ../hand
import ../map_keys
import ../pinch
import ../session
import ../shapes
import ../valley
import ./buildings { Cottage, EmptyStorefront, OpenShop }
import ./catchments
import ./scenery
import ./tint { tint }

pub view TownMap(edit zoom: Zoom) {
  <svg
    class="map tool-{hand.tool.name}"
    viewBox="0 0 {shapes.width} {shapes.height}"
    role="application"
    aria-label="Map of the town"
    aria-description="The arrow keys move over the map, and Enter uses the tool."
    tabindex="0"
    on.pointerdown={hand.press(event)}
    on.pointermove={
      hand.move(event)
      @zoom = pinch.move(event, @zoom)
    }
    on.pointerleave={cursor.pointer_left()}
    on.keydown={@zoom = map_keys.press(event, @zoom)}
    on.blur={hand.forget_all_pointers()}
  >
    <scenery.Ground land={session.land}/>
    <catchments.Areas/>
    <scenery.Lanes land={session.land}/>
    <catchments.InspectedWalk/>
    <catchments.Shoppers/>
    <scenery.Wilds land={session.land}/>
    for spot in session.walks.homes { <Home spot={spot}/> }
    for spot in session.land.spots_with(:storefront) { <Storefront spot={spot}/> }
    <Shops key={session.game.valley}/>
    if focus.building is some(spot) {
      <rect
        class="inspected"
        transform={shapes.transform(spot)}
        x="-24"
        y="-25"
        width="48"
        height="49"
        rx="9"
      />
    }
    <catchments.PriceTags key={session.game.valley}/>
    if advice.suggests_ford(session.game) { <FordHint/> }
    if cursor.spot is some(spot) { <Cursor spot={spot}/> }
  </svg>
}

// Its roof has the color of the shop where it buys. Nobody buys from one that's only imagined.
view Home(spot: Spot) {
  live chosen =
    focus.catchments.first_where(area => focus.imagined is none and area.homes.has(spot))

  <g class="cottage {tint(@chosen?.shop.color)}" transform={shapes.transform(spot)}>
    <g class="rising"><Cottage style={shapes.variety(spot, 3)}/></g>
    if session.walks.is_cut_off(spot) {
      <g class="cut-off" transform="translate(14 -14)"><circle r="8"/><text y="4">"?"</text></g>
    }
  </g>
}

view Storefront(spot: Spot) {
  <g class="storefront" transform={shapes.transform(spot)}>
    <g class="rising"><EmptyStorefront is_let={session.town.shops.has(spot)}/></g>
  </g>
}

// A shop is drawn over its storefront. It keeps its element when it moves, so that the style sheet
// can slide it across.
view Shops() {
  for spot, shop in session.town.shops key shop.opened_on {
    <g class="shop crossing" style.translate="{shapes.x(spot)}px {shapes.y(spot)}px">
      <g class="rising {tint(if shop.trade == focus.trade { shop.color } else { none })}">
        <OpenShop shop={shop}/>
      </g>
    </g>
  }
}

view FordHint() {
  <g class="ford-hint" transform={shapes.transform(valley.ford)}>
    <circle r="17"/>
    <path d="M0 24l10 44h46a8 8 0 0 1 8 8v14a8 8 0 0 1 -8 8h-112a8 8 0 0 1 -8 -8v-14a8 8 0 0 1 8 -8h46z"/>
    <text y="88">"Lay a lane here"</text>
  </g>
}

// An outline round the square that's pointed at, with a faint copy of what would be built there.
view Cursor(spot: Spot) {
  live can_work = hand.tool.work is some(work) and session.game.refusal(work, spot) is none

  <g class="cursor" class.can-work={@can_work} transform={shapes.transform(spot)}>
    <rect x="-23" y="-23" width="46" height="46" rx="9"/>
    if @can_work {
      <g class="ghost-piece">
        match hand.tool {
          :cottage => <Cottage style={shapes.variety(spot, 3)}/>
          :storefront => <EmptyStorefront/>
          :lane => <circle r="11"/>
          :clear | :look => <path d="M-10 -10l20 20m0 -20l-20 20"/>
        }
      </g>
    }
  </g>
}
