// The layers of the map that show who shops where, for the chosen trade.
import ../catchment { Catchment }
import ../focus
import ../grid { Spot }
import ../market { Shop }
import ../session
import ../shapes
import ./emblem { Emblem }

pub view Areas() {
  for area in focus.catchments {
    outline = shapes.blob(area.area)
    <g class="catchment tint-{area.shop.color}" class.imagined={focus.imagined is not none}>
      <path class="rim" d={outline}/>
      <path class="wash" d={outline}/>
    </g>
  }
}

pub view InspectedWalk() {
  home = focus.building else return
  area = focus.catchments.first_where(one => one.homes.has(home)) else return

  <path
    class="walk tint-{area.shop.color}"
    d={shapes.through(session.walks.route(session.land, home, area.spot))}
  />
}

// Moving figures are slow to paint, so in a large town only about this many households are out.
const crowd_size = 30

fn is_out(home: Spot) -> Bool {
  shapes.variety(home, 101) * session.walks.homes.size < crowd_size * 101
}

// Nobody walks to a shop that's only imagined.
pub view Shoppers() {
  if focus.imagined is none {
    for area in focus.catchments {
      <g class="shoppers tint-{area.shop.color}" class.still={session.pace == :paused}>
        for home in area.homes.filter(home => is_out(home)) {
          <Shopper home={home} shop={area.spot}/>
        }
      </g>
    }
  }
}

// Each part of the figure is one round dot of a dashed line, which the style sheet slides along the
// route and back.
view Shopper(home: Spot, shop: Spot) {
  live route = session.walks.route(session.land, home, shop)
  live line = shapes.through(@route)

  <g
    class="shopper"
    transform="translate({shapes.variety(home, 7) - 3} {shapes.variety(home, 5)})"
    style.animation-duration="{@route.size * (600 + 4 * shapes.variety(home, 50))}ms"
    style.animation-delay="{shapes.variety(home, 97) * -170}ms"
  >
    <path class="coat" d={@line} pathLength="100"/>
    <path class="hair" d={@line} pathLength="100" transform="translate(0 -7.5)"/>
    <path
      class="face-{shapes.variety(home, 3)}"
      d={@line}
      pathLength="100"
      transform="translate(0 -6.5)"
    />
  </g>
}

pub view PriceTags() {
  for area in focus.catchments key area.shop.opened_on {
    if focus.imagined is none { <PriceTag area={area}/> } else { <ImaginedTag area={area}/> }
  }
}

// A tag hangs on its own shop's front, since any other square may have a building.
view PriceTag(area: Catchment) {
  <g
    class="price-tag crossing tint-{area.shop.color}"
    style.translate="{shapes.x(area.spot)}px {shapes.y(area.spot) + 11}px"
  >
    <Price shop={area.shop}><circle class="coin" cx="-11" r="5"/></Price>
    if area.is_short() {
      <g class="short" transform="translate(16 -14)"><circle r="7"/><text y="4">"!"</text></g>
    }
  </g>
}

// The storefront may be another trade's shop, so this tag lies on the lane outside and points to
// it.
view ImaginedTag(area: Catchment) {
  lane =
    grid.neighbors(area.spot).first_where(spot => session.land.at(spot).is_walkable()) else return
  right = grid.column(area.spot) - grid.column(lane)
  down = grid.row(area.spot) - grid.row(lane)

  <g class="price-tag imagined tint-{area.shop.color}" transform={shapes.transform(lane)}>
    <path
      class="pointer"
      d="M{14 * right + 7 * down} {7 * (right + down)}L{26 * right} {20 * down}L{14 * right - 7 * down} {7 * (down - right)}z"
    />
    <Price shop={area.shop}>
      <g class="emblem" transform="translate(-16 -6) scale(0.5)">
        <Emblem trade={area.shop.trade}/>
      </g>
    </Price>
  </g>
}

view Price(shop: Shop, children: view()) {
  <rect x="-20" y="-9" width="40" height="18" rx="9"/>
  children()
  <text class="price" x="6" y="5">"{shop.price}"</text>
}
