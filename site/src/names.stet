// What people are called. Names are worked out, so none has to be saved.
import ./grid { Spot }
import ./market { Shop }

// There's a column for each awning's color, so two rivals of different colors never share a name.
const keepers = [
  ["Ada", "Bram", "Cleo", "Dov", "Edda", "Finn", "Gus", "Hana"],
  ["Pim", "Ivo", "Juno", "Kit", "Lola", "Milo", "Nell", "Otto"],
  ["Quill", "Rosa", "Sami", "Tilly", "Ulla", "Vik", "Wren", "Xavi"],
  ["Yara", "Zeb", "Arlo", "Bea", "Cosmo", "Dot", "Enzo", "Faye"],
  ["Greta", "Hugo", "Ines", "Jun", "Kofi", "Lark", "Mabel", "Noor"],
]

const plants = [
  "Alder", "Bramble", "Clover", "Damson", "Elder", "Fern", "Gorse", "Hazel", "Ivy", "Juniper",
  "Laurel", "Mallow", "Nettle", "Poppy", "Rowan", "Sorrel", "Thistle", "Willow",
]

const dwellings = [
  "Top", "View", "Lodge", "Croft", "Nook", "Cottage", "House", "Corner", "Gate", "Hollow", "Barn",
  "End",
]

pub fn keeper(shop: Shop) -> Str { keepers[shop.opened_on.floor_mod(keepers.size)][shop.color] }

pub fn keeper_and_trade(shop: Shop) -> Text { "{keeper(shop)} the {shop.trade.noun()}" }

pub fn cottage(spot: Spot) -> Text { "{plants[grid.column(spot)]} {dwellings[grid.row(spot)]}" }

expect Set.of(List.filled_by(grid.size, spot => cottage(spot))).size == grid.size
expect Set.of(keepers.flat_map(row => row.map(name => Text(name)))).size == 40
