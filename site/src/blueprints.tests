// Towns that tests share, and a patient player who builds the finished ones by the rules. The
// digits give the order in which the storefronts are built.
import ./game { Game }
import ./grid { Spot }
import ./land { Work }
import ./squares { Square, spot_at, spot_of, yaras_bakery }
import ./trade { Trade }
import ./valley { Valley }
import ./walks { Walks }

// The first version of the page wrote this. It has Two Banks, and Crag Hollow with its charter.
pub const first_save: Str = embed "samples/first_save.json"

const two_banks = """
  TTT.T...~.h+hT..TT
  TT..hhhh~~h+h.T..T
  T..T++++h~h+hh+h..
  ....hhT+h~h+hh+Th+
  .h^...h++=h+hh+++h
  h+^^hhhhh=7+5h+hh+
  h++++++++=+++++2^.
  h+hhhh+h8~+643+h^^
  T+hT.h+h~~+h+T+++h
  Th...h+h~h+T+++Th.
  TT..Th+~~h+h1hTTT.
  TTT...h~.h+hT.TTTT
  """

const crag_hollow = """
  ^^^TTh.ThhhhTT^^^^
  ^^T.h+hh+++++hT^^^
  ^Thhh+^^h+Th+h.hT^
  Th++++^^^+h+h^^+h.
  .h+Th++^7+54h^^+h.
  ~~h.h^++++++++++hT
  .~~h+^^+86+32^h+h.
  ..~~++++hh+hh^^+hT
  T.h~~=h^^h+++h^+1^
  Th+++=h.^^+hT..h^^
  TThhh~~h++++hT.^^^
  TTT...~.hThhTT^^^^
  """

const the_isles = """
  ~~T..h~~~Th+h.T~~~
  ~T..h+h=hhh+hhhT~~
  ~1hhh+h=3++++++h~~
  +++++++=++4hhhhT~~
  ~ThhTh2~5+6h~~~~~~
  ~~~~~~~~7+++~hhhT~
  ~Thhhhh~++8+=++++h
  .h+++++=+hh+~+hhh.
  .h+h+hh~h..h~+hh^.
  ~^hh+h.~~~~~~+h+h.
  ~~^h+T..~~~Th+++T~
  ~~~~h...~~~~~hh~~~
  """

fn marked(valley: Valley, symbols: Str) -> List<Spot> {
  picture = match valley {
    :banks => two_banks
    :crag => crag_hollow
    :isles => the_isles
    :meadow => panic("the meadow has no blueprint")
  }

  squares = picture.replace("\n", "")
  List.filled_by(grid.size, spot => Spot(spot)).filter(spot => symbols.has(squares[spot]))
}

// The town on the day that its last storefront is built, eight days before it earns the charter.
pub fn nearly_finished(valley: Valley) -> Game { with_storefronts(valley, Trade.all.size) }

// On day 33, the last before its fourth trade is sustained.
pub fn nearly_a_busy_village() -> Game {
  var game = with_storefronts(:banks, 4)
  run_until(edit game, 33)
  game
}

fn with_storefronts(valley: Valley, count: Int) -> Game {
  var game = Game(valley)
  for spot in 0..grid.size { game.build(:clear, spot) }
  for spot in marked(valley, "+=") { game.build(:lane, spot) }

  for number in 1..=count {
    if number > 1 {
      for _ in 0..8 { game.advance() }
    }

    storefront = marked(valley, "{number}")[0]
    game.build(:storefront, storefront)
    walks = Walks(game.town.land)

    // Those that there are no settlers for yet are refused.
    for home in marked(valley, "h")
        .sorted_by(spot => walks.between(spot, storefront) else grid.size) {
      game.build(:cottage, home)
    }
  }

  game
}

// The baker at 90 has had three neighbors for ten days, and eleven cottages have just gone up at
// the far end of the lane.
pub fn far_hamlet() -> Game {
  var game = Game(:meadow)
  game.build(:storefront, 90)
  for lane in 91..=100 { game.build(:lane, lane) }
  for home in [73, 74, 109] { game.build(:cottage, home) }
  for _ in 0..10 { game.advance() }

  for lane in [62, 80, 116, 134] { game.build(:lane, lane) }
  for home in [44, 61, 63, 81, 82, 101, 117, 118, 133, 135, 152] { game.build(:cottage, home) }
  game
}

pub fn build_all(edit game: Game, work: Work, squares: [Square]) {
  for square in squares { game.build(work, spot_of(square)) }
}

pub fn run_until(edit game: Game, day: Int) {
  while game.town.day < day { game.advance() }
}

// Yara the baker opens at the west end on day 3, and takes 45 from five of the seven homes.
pub fn street(day: Int) -> Game {
  var game = Game(:meadow)
  game.build(:storefront, spot_of(yaras_bakery))
  for column in 2..=12 { game.build(:lane, spot_at(column, 6)) }
  for column in [2, 3, 4, 5, 6, 9, 10] { game.build(:cottage, spot_at(column, 5)) }
  run_until(edit game, day)
  game
}

// On day 12, with a storefront where the baker would take 54 at 9 coins, and 56 at 8.
pub fn street_with_a_better_corner() -> Game {
  var game = street(12)
  game.build(:storefront, spot_at(5, 7))
  game
}

// On day 12. The baker's next turn takes the price from 9 to 8, and the empty storefront would
// take most at 7.
pub fn street_with_a_falling_price() -> Game {
  var game = street_with_a_better_corner()
  build_all(edit game, :cottage, [(7, 7), (11, 5), (11, 7)])
  game
}

// The barber has waited since day 13, but the only baker has nowhere to go.
pub fn street_with_a_waiting_barber() -> Game {
  var game = street(12)
  build_all(edit game, :cottage, [(2, 7), (3, 7), (4, 7), (5, 7)])
  run_until(edit game, 30)
  game
}

// On day 2, with enough homes on Pim's bank for a barber, and no storefront for one.
pub fn crowded_west_bank() -> Game {
  var game = Game(:banks)
  game.build(:lane, spot_at(9, 5))
  build_all(edit game, :cottage, [(8, 5), (9, 4), (8, 8)])
  game
}

test "every valley can be won within its limits, and then stays won" {
  var game = nearly_finished(each(Valley.banks, Valley.crag, Valley.isles))
  for _ in 0..7 { game.advance() }
  expect game.progress.chartered_on is none
  game.advance()
  expect game.progress.chartered_on == game.town.day

  for _ in 0..30 { game.advance() }
  expect game.progress.sustained_count() == 8
}
