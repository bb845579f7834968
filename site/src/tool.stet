// What the player can hold.
import ./land { Work }

pub table Tool | label: Str   | work: Work?           | tip: Str {
  lane         | "Lane"       | some(Work.lane)       | "Drag to lay a lane. Over water it's a footbridge."
  cottage      | "Cottage"    | some(Work.cottage)    | "A home for one household. Put it beside a lane."
  storefront   | "Storefront" | some(Work.storefront) | "Who moves in is not up to you."
  clear        | "Clear"      | some(Work.clear)      | "Take away a lane, a bridge or a building."
  look         | "Look"       | none                  | "See where a cottage shops, or how a shop is doing."
}
