fn record_days(edit progress: Progress, paying: [Trade], days: Int) {
  for day in 1..=days { progress.record(paying, day) }
}

test "a trade is sustained on its seventh day in a row, and its settlers stay" {
  var progress = Progress()
  record_days(edit progress, [:baker], 6)
  record_days(edit progress, [], 1)
  record_days(edit progress, [:baker], 6)
  expect not progress.is_sustained(:baker) and progress.cottage_limit() == 14

  record_days(edit progress, [:baker], 1)
  expect progress.is_sustained(:baker) and progress.cottage_limit() == 16

  record_days(edit progress, [], 1)
  expect not progress.is_sustained(:baker) and progress.cottage_limit() == 16
}

test "the charter needs every trade at the same time, and is kept" {
  var progress = Progress()
  record_days(edit progress, Trade.all[..4], 7)
  expect progress.rank() == "Busy village"
  record_days(edit progress, Trade.all[4..], 7)
  expect progress.rank() == "Small town" and progress.chartered_on is none

  record_days(edit progress, Trade.all, 9)
  record_days(edit progress, [], 1)
  expect progress.rank() == "Market town" and progress.chartered_on == 7
}

test "each new trade brings its settlers, whichever trade it is" {
  var progress = Progress(), limits: List<Int> = [progress.cottage_limit()]
  for trade in Trade.all.reversed() {
    record_days(edit progress, [trade], 7)
    limits.push(progress.cottage_limit())
  }

  expect limits == [14, 16, 22, 28, 35, 43, 51, 60, 72]
}
