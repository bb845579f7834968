test "the map doesn't wrap round at its edges" {
  expect neighbors(0) == [18, 1]
  expect neighbors(17) == [35, 16]
  expect neighbors(18) == [36, 19, 0]
  expect neighbors(215) == [214, 197]
  expect at(18, 0) is none and at(0, -1) is none and at(3, 2) == 39
}
