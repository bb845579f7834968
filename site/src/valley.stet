// The maps that can be played. land.stet says what each symbol is.
import json { Json }
import ./grid { Spot }
import ./land { Land }
import ./progress

// `bridges` is how many squares of water may be bridged.
pub table Valley | title: Str    | blurb: Str | bridges: Int {
  banks          | "Two Banks"   | "Two hamlets, two bakers and a river between them. Start here." | 3
  isles          | "The Isles"   | "No island is large enough by itself, and timber is short." | 6
  crag           | "Crag Hollow" | "The rocks make every walk longer than it looks. This is the hardest." | 2
  meadow         | "Open Meadow" | "Empty land, with no limit on settlers or bridges." | grid.size
}

pub Valley is Json

pub fn Valley.has_limits(self) -> Bool { self != :meadow }

// Where the very first footbridge is suggested, in Two Banks.
pub const ford: Spot = 6 * grid.columns + 9

pub type StartingLand = Land
  where it.count(:cottage) <= progress.first_settlers and it.count(:bridge) == 0

// The pictures are read as the page is built, so that fails if one starts over the limits.
const lands: List<StartingLand> = Valley.all.map(valley => read_picture(valley))

pub fn Valley.land(self) -> StartingLand { lands[Int(self)] }

fn read_picture(valley: Valley) -> StartingLand {
  Land.drawn_as(match valley {
    :banks => two_banks
    :crag => crag_hollow
    :isles => the_isles
    :meadow => open_meadow
  })
}

const two_banks = """
  TTT.T...~....T..TT
  TT......~~....T..T
  T..T.....~........
  ......T..~.....T..
  ..^......~........
  ..^^.hhhS~S.hh....
  ....h++++~+++++.^.
  .....hh.h~..h.h.^^
  T..T....~~...T....
  T.......~..T...T..
  TT..T..~~.....TTT.
  TTT....~....T.TTTT
  """

const crag_hollow = """
  ^^^TT..T....TT^^^^
  ^^T...........T^^^
  ^T....^^..T.....T^
  T.....^^^....^^...
  ...T...^..h..^^...
  ~~...^...h+h.....T
  .~~..^^.h++S.^....
  ..~~.....h+h.^^..T
  T..~~~.^^.....^..^
  T....~..^^..T...^^
  TT...~~......T.^^^
  TTT...~..T..TT^^^^
  """

const the_isles = """
  ~~T...~~~T....T~~~
  ~T.....~.......T~~
  ~......~........~~
  .......~.......T~~
  ~T..T..~....~~~~~~
  ~~~~~~~~.hh.~...T~
  ~T.....~+++S~.....
  .......~hh+h~.....
  .......~.h+.~...^.
  ~^.....~~~~~~.....
  ~~^..T..~~~T....T~
  ~~~~....~~~~~..~~~
  """

const open_meadow = """
  TT..........T..TTT
  T...............TT
  ..................
  ..................
  ..................
  ..................
  ..................
  ..................
  .................T
  ...............~~~
  T.............~~~~
  TT..T........~~~~~
  """
