// The layers of the map that show who shops where, for the chosen trade.
import ../catchment { Catchment }
import ../focus
import ../grid { Spot }
import ../session
import ../shapes

pub view Areas() {
  for area in focus.catchments {
    outline = shapes.blob(area.area)
    <g class="catchment tint-{area.shop.color}" class.imagined={focus.imagined is not none}>
      <path class="rim" d={outline}/>
      <path class="wash" d={outline}/>
    </g>
  }
}

pub view InspectedWalk() {
  home = focus.building else return
  area = focus.catchments.first_where(one => one.homes.has(home)) else return

  <path
    class="walk tint-{area.shop.color}"
    d={shapes.through(session.walks.route(session.land, home, area.spot))}
  />
}

// Moving figures are slow to paint, so in a large town only about this many households are out.
const crowd_size = 30

fn is_out(home: Spot) -> Bool {
  shapes.variety(home, 101) * session.walks.homes.size < crowd_size * 101
}

// Nobody walks to a shop that's only imagined.
pub view Shoppers() {
  if focus.imagined is none {
    for area in focus.catchments {
      <g class="shoppers tint-{area.shop.color}" class.still={session.pace == :paused}>
        for home in area.homes.filter(home => is_out(home)) {
          <Shopper home={home} shop={area.spot}/>
        }
      </g>
    }
  }
}

// Each part of the figure is one round dot of a dashed line, which the style sheet slides along the
// route and back.
view Shopper(home: Spot, shop: Spot) {
  live route = session.walks.route(session.land, home, shop)
  live line = shapes.through(@route)

  <g
    class="shopper"
    transform="translate({shapes.variety(home, 7) - 3} {shapes.variety(home, 5)})"
    style.animation-duration="{@route.size * (600 + 4 * shapes.variety(home, 50))}ms"
    style.animation-delay="{shapes.variety(home, 97) * -170}ms"
  >
    <path class="coat" d={@line} pathLength="100"/>
    <path class="hair" d={@line} pathLength="100" transform="translate(0 -7.5)"/>
    <path
      class="face-{shapes.variety(home, 3)}"
      d={@line}
      pathLength="100"
      transform="translate(0 -6.5)"
    />
  </g>
}

pub view PriceTags() {
  for area in focus.catchments key area.shop.opened_on {
    <PriceTag area={area} is_imagined={focus.imagined is not none}/>
  }
}

view PriceTag(area: Catchment, is_imagined: Bool) {
  // On the top row there's no room above the sign.
  live rise = if grid.row(area.spot) == 0 { -32 } else { 38 }

  <g
    class="price-tag tint-{area.shop.color}"
    class.crossing={not is_imagined}
    class.imagined={is_imagined}
    style.translate="{shapes.x(area.spot)}px {shapes.y(area.spot) - @rise}px"
  >
    <rect x="-21" y="-11" width="42" height="22" rx="11"/>
    <circle class="coin" cx="-10" r="6"/>
    <text class="price" x="7" y="5">"{area.shop.price}"</text>
    if area.is_short() and not is_imagined {
      <g class="short" transform="translate(22 -9)"><circle r="7"/><text y="4">"!"</text></g>
    }
  </g>
}
