// How the tests name a square: by its column and its row, counted from 1, as the page announces it.
import ./grid { Spot }

pub type Square = (Int, Int)

// These are in a new Two Banks.
pub const pims_bakery: Square = (9, 6)
pub const tillys_bakery: Square = (11, 6)
pub const ford: Square = (10, 7)

// This is in the meadow's streets, which blueprints.tests builds.
pub const yaras_bakery: Square = (1, 6)

pub fn spot_at(column: Int, row: Int) -> Spot { (row - 1) * grid.columns + column - 1 }

pub fn spot_of(square: Square) -> Spot { spot_at(square.0, square.1) }

pub fn square_of(spot: Spot) -> Square { (spot % grid.columns + 1, spot / grid.columns + 1) }
