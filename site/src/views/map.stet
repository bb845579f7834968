// The town, seen from above.
import ../session
import ../shapes
import ./buildings { Cottage, EmptyStorefront, OpenShop }
import ./scenery

pub view TownMap() {
  <svg
    class="map"
    viewBox="0 0 {shapes.width} {shapes.height}"
    role="img"
    aria-label="Map of the town"
  >
    <scenery.Ground land={session.land}/>
    <scenery.Lanes land={session.land}/>
    <scenery.Wilds land={session.land}/>
    for spot in session.land.spots_with(:cottage) {
      <g class="cottage" transform={shapes.place(spot)}>
        <Cottage style={shapes.variety(spot, 3)}/>
      </g>
    }
    for spot in session.land.spots_with(:storefront) {
      <g class="storefront" transform={shapes.place(spot)}>
        if session.town.shops.get(spot) is some(shop) {
          <OpenShop shop={shop}/>
        } else {
          <EmptyStorefront/>
        }
      </g>
    }
  </svg>
}
