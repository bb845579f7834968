import ./blueprints { first_save }
import ./squares { pims_bakery, spot_of, tillys_bakery }
import ./trade { Trade }

// A claim on a saved type is tested whenever a save is read, so one that says too much would cost
// people their towns.
test "a save from the first version is read, with its shops in order" {
  shelf = json.decode<Shelf>(first_save)
  expect shelf.games.map(game => game.valley) == [Valley.crag, Valley.banks]
  expect shelf.game_in(:crag).progress.chartered_on == 66
  expect shelf.latest().town.shops.keys() == [spot_of(tillys_bakery), spot_of(pims_bakery)]
}

test "in an older save no trade has waited, and no shop has moved" {
  for game in json.decode<Shelf>(first_save).games {
    expect Trade.all.all(trade => game.town.days_waited(trade) == 0)
    expect game.town.shops.all((_, shop) => shop.moved_on is none)
  }
}

test "a save is refused if its shops' dates or prices couldn't have come about" {
  (from, to) = each(
    (`"price":9,"opened_on":10`, `"price":9,"opened_on":2`),
    (`"price":9,"opened_on":10`, `"price":9,"opened_on":1`),
    (`"price":9,"opened_on":10`, `"price":9,"opened_on":23`),
    (`"price":9,"opened_on":10`, `"price":16,"opened_on":10`),
  )
  expect first_save.contains(from)
  expect json.try_decode<Shelf>(first_save.replace(from, to)) is none
}

test "a save is refused if it has more cottages or bridges than its valley allows" {
  (from, to) = each((`"grass"`, `"cottage"`), (`"water"`, `"bridge"`))
  expect json.try_decode<Shelf>(first_save.replace(from, to)) is none
}

test "putting a game on the shelf replaces its valley's, and keeps the others" {
  var shelf = json.decode<Shelf>(first_save)
  banks = shelf.game_in(:banks)
  shelf.put(Game(:crag))
  expect shelf.games == [banks, Game(:crag)] and shelf.latest() == Game(:crag)
}
