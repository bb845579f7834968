// The game that's on the screen.
import ./game { Game }

pub var game = Game(:banks)

pub live town = @game.town
pub live land = @town.land
