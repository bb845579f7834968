// The layers of the map that show who shops where, for the chosen trade.
import ../catchment { Catchment }
import ../focus
import ../grid { Spot }
import ../session
import ../shapes
import ./emblem { Emblem }

pub view Areas() {
  for area in focus.catchments {
    outline = shapes.blob(area.area)
    <g class="catchment tint-{area.shop.color}" class.imagined={focus.imagined is not none}>
      <path class="rim" d={outline}/>
      <path class="wash" d={outline}/>
    </g>
  }
}

pub view InspectedWalk() {
  home = focus.building else return
  area = focus.catchments.first_where(one => one.homes.has(home)) else return

  <path
    class="walk tint-{area.shop.color}"
    d={shapes.through(session.walks.route(session.land, home, area.spot))}
  />
}

// Moving figures are slow to paint, so in a large town only about this many households are out.
const crowd_size = 30

fn is_out(home: Spot) -> Bool {
  shapes.variety(home, 101) * session.walks.homes.size < crowd_size * 101
}

// Nobody walks to a shop that's only imagined.
pub view Shoppers() {
  if focus.imagined is none {
    for area in focus.catchments {
      <g class="shoppers tint-{area.shop.color}" class.still={session.pace == :paused}>
        for home in area.homes.filter(home => is_out(home)) {
          <Shopper home={home} shop={area.spot}/>
        }
      </g>
    }
  }
}

// Each part of the figure is one round dot of a dashed line, which the style sheet slides along the
// route and back.
view Shopper(home: Spot, shop: Spot) {
  live route = session.walks.route(session.land, home, shop)
  live line = shapes.through(@route)

  <g
    class="shopper"
    transform="translate({shapes.variety(home, 7) - 3} {shapes.variety(home, 5)})"
    style.animation-duration="{@route.size * (600 + 4 * shapes.variety(home, 50))}ms"
    style.animation-delay="{shapes.variety(home, 97) * -170}ms"
  >
    <path class="coat" d={@line} pathLength="100"/>
    <path class="hair" d={@line} pathLength="100" transform="translate(0 -7.5)"/>
    <path
      class="face-{shapes.variety(home, 3)}"
      d={@line}
      pathLength="100"
      transform="translate(0 -6.5)"
    />
  </g>
}

pub view PriceTags() {
  for area in focus.catchments key area.shop.opened_on {
    <PriceTag area={area} is_imagined={focus.imagined is not none}/>
  }
}

// A tag hangs on its own shop's front, since any other square may have a building. An imagined one
// may hang on another trade's shop, so it has its own trade's emblem in place of the coin.
view PriceTag(area: Catchment, is_imagined: Bool) {
  <g
    class="price-tag tint-{area.shop.color}"
    class.crossing={not is_imagined}
    class.imagined={is_imagined}
    style.translate="{shapes.x(area.spot)}px {shapes.y(area.spot) + 11}px"
  >
    <rect x="-20" y="-9" width="40" height="18" rx="9"/>
    if is_imagined {
      <g class="emblem" transform="translate(-16 -6) scale(0.5)"><Emblem trade={area.shop.trade}/></g>
    } else {
      <circle class="coin" cx="-11" r="5"/>
    }
    <text class="price" x="6" y="5">"{area.shop.price}"</text>
    if area.is_short() and not is_imagined {
      <g class="short" transform="translate(16 -14)"><circle r="7"/><text y="4">"!"</text></g>
    }
  </g>
}
