test "two bakers divide a street, and the dearer one's share stops short" {
  land = Land.drawn_as("S+++++S\n.hh~hh.\n\nh")
  var shops = Shops()
  shops[0] = Shop { trade: :baker, price: 13, opened_on: 1 }
  shops[6] = Shop { trade: :baker, price: 12, opened_on: 2 }
  found = all_of(land, Walks(land), shops, :baker)
  expect found.map(one => one.homes) == [[19], [22, 23]]
  expect found.map(one => one.area) == [[0, 1, 19], [6, 4, 5, 22, 23]]
  expect all_of(land, Walks(land), shops, :barber).is_empty()
}
