// A small, still picture of a town.
import ../shapes
import ../town { Town }
import ./buildings { Cottage, EmptyStorefront, OpenShop }
import ./scenery

pub view Thumbnail(town: Town) {
  live land = town.land

  <svg
    viewBox="0 0 {shapes.width} {shapes.height}"
    width="100%"
    aria-hidden="true"
    style.border-radius="8px"
  >
    <scenery.Ground land={@land}/>
    <scenery.Lanes land={@land}/>
    <scenery.Wilds land={@land}/>
    for spot in @land.spots_with(:cottage) {
      <g class="tint-0" transform={shapes.transform(spot)}>
        <Cottage style={shapes.variety(spot, 3)}/>
      </g>
    }
    for spot in @land.spots_with(:storefront) {
      <g class="tint-3" transform={shapes.transform(spot)}>
        if town.shops.get(spot) is some(shop) {
          <OpenShop shop={shop}/>
        } else {
          <EmptyStorefront/>
        }
      </g>
    }
  </svg>
}
