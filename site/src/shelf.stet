// What's kept in the browser: a game for each valley that has been visited.
import json { Json }
import ./game { Game }
import ./valley { Valley }

// The game that was played last is at the end.
pub type Shelf { games: List<Game> = [] }
pub Shelf is Json

pub fn Shelf.new() -> Shelf { Shelf {} }

// A town that can't be read is left out, so that it doesn't cost the player the others. Reading the
// whole by `decode_saved` first is what has `stet check` compare these types with saved/.
pub fn Shelf.read(text: Str) -> Shelf? {
  json.decode_saved<Shelf>(text) catch _ { return salvage(text) }
}

fn salvage(text: Str) -> Shelf? {
  saved = json.parse(text) catch _ { return none }
  games = try saved.at("games").as_list()
  Shelf { games: games.filter_map(game => json.try_decode<Game>(game.json())) }
}

pub fn Shelf.latest(self) -> Game {
  // Were this or `game_in` to hand out a new game in place of a saved one, it would be saved over
  // it.
  claim @games.is_empty() or identical(result, @games[@games.size - 1])

  @games.last() else Game(:banks)
}

pub fn Shelf.game_in(self, valley: Valley) -> Game {
  claim result.valley == valley
  claim if (any game in @games { game.valley == valley }) {
    any game in @games { identical(result, game) }
  }

  @games.first_where(game => game.valley == valley) else Game(valley)
}

pub fn Shelf.put(edit self, game: Game) {
  // No other valley's game is lost or changed.
  claim @games == old @games.filter(other => other.valley != game.valley) + [game]

  @games.retain(other => other.valley != game.valley)
  @games.push(game)
}
