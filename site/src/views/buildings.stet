// Cottages and shops, each drawn round the origin. A parent's `--tint` colors roofs and awnings.
import ../market { Shop }
import ./emblem { Emblem }

// `style` picks one of three shapes, so that a street isn't all alike.
pub view Cottage(style: Int = 0) {
  <g class="building">
    <ellipse class="shadow" cy="15" rx="19" ry="4.5"/>
    <rect class="chimney" x={if style == 1 { -11 } else { 6 }} y="-19" width="5" height="11"/>
    if style == 0 {
      <path class="wall" d="M-13 15v-17l13 -12l13 12v17z"/>
      <path class="roof" d="M-18 1l18 -20l18 20h-8l-10 -7l-10 7z"/>
    } else {
      <rect class="wall" x="-14" y="-2" width="28" height="17"/>
      <path
        class="roof"
        d={
          if style == 1 { "M-18 1l6 -15h24l6 15z" } else { "M-17 1v-5q2 -11 9 -11h16q7 0 9 11v5z" }
        }
      />
    }
    <path class="door" d="M-9 15v-7a3.5 3.5 0 0 1 7 0v7z"/>
    <rect class="window" x="3" y="4.5" width="6.5" height="6" rx="1"/>
  </g>
}

// One that's let has no sign, and only shows until its shop has arrived.
pub view EmptyStorefront(is_let: Bool = false) {
  <g class="building vacant" class.let={is_let}>
    <Facade/>
    <rect class="shutter" x="-16" y="1" width="32" height="17"/>
    <path class="slats" d="M-16 5h32M-16 9h32M-16 13h32"/>
    if not is_let { <text class="to-let" y="-7">"TO LET"</text> }
  </g>
}

pub view OpenShop(shop: Shop) {
  <g class="building">
    <Facade/>
    <rect class="window" x="-16" y="5" width="19" height="10" rx="1"/>
    <rect class="door" x="7" y="5" width="9" height="13"/>
    <path
      class="awning"
      d="M-20 -4h40l2 8q-4.4 5 -8.8 0q-4.4 5 -8.8 0q-4.4 5 -8.8 0q-4.4 5 -8.8 0q-4.4 5 -8.8 0z"
    />
    <path class="stripes" d="M-12 -4h8l-0.4 8q-4.4 5 -8.8 0zM4 -4h8l1.2 8q-4.4 5 -8.8 0z"/>
    <circle class="sign" cy="-15" r="11.5"/>
    <g class="emblem" transform="translate(-8.4 -23.4) scale(0.7)"><Emblem trade={shop.trade}/></g>
  </g>
}

view Facade() {
  <ellipse class="shadow" cy="18" rx="23" ry="4.5"/>
  <rect class="wall front" x="-20" y="-17" width="40" height="35"/>
  <rect class="cornice" x="-22" y="-21" width="44" height="5" rx="1.5"/>
}
