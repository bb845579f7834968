// What's kept in the browser: a game for each valley that has been visited.
import json { Json }
import ./game { Game }
import ./valley { Valley }

// The game that was played last is at the end.
pub type Shelf { games: List<Game> = [] }
pub Shelf is Json

pub fn Shelf.new() -> Shelf { Shelf {} }

pub fn Shelf.latest(self) -> Game { @games.last() else Game(:banks) }

pub fn Shelf.game_in(self, valley: Valley) -> Game {
  @games.first_where(game => game.valley == valley) else Game(valley)
}

pub fn Shelf.put(edit self, game: Game) {
  // No other valley's game is lost or changed.
  claim @games == old @games.filter(other => other.valley != game.valley) + [game]

  @games.retain(other => other.valley != game.valley)
  @games.push(game)
}
