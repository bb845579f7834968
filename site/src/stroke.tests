// What a click or a drag builds, and what the player is told when it can't.
import random
import test_tabs { BrowserTab, css }
import ./game { Game }
import ./playing {
  changed_since, click_square, drag_over, map, open_paused, point_at_square, side, stored_game,
  texts,
}
import ./squares { Square, spot_at }

with test_tabs

test "a quick drag leaves no gaps, and stops building when the button is let go" {
  tab = open_paused()
  drag_over(tab, [(7, 3), (12, 3)])
  point_at_square(tab, (9, 1))
  expect tab.count(css(".bridge")) == 1
  expect (tab.attribute(css(".lanes"), "d") else "").starts_with(
    "M312 120h48M360 120h48M408 120h48M456 120h48M504 120h48M552 120h0M264 312"
  )
}

test "a quick slanting drag keeps to its line" {
  tab = open_paused(Game(:meadow), window: (1280, 800))
  drag_over(tab, [(3, 3), (11, 7)])
  expect changed_since(tab, Game(:meadow)) == [
    (3, 3), (4, 3), (4, 4), (5, 4), (6, 4), (6, 5), (7, 5), (8, 5), (8, 6), (9, 6), (10, 6),
    (10, 7), (11, 7),
  ]
}

test "wherever in their squares a drag begins and ends, it works on just the squares that it crosses" {
  set_time_limit(120s)
  tab = open_paused(Game(:meadow), window: (1280, 800))
  var rng = random.new(1)
  for _ in 0..12 {
    // These are in squares, and the meadow is all grass there.
    (x0, y0) = (1.0 + 13.0 * rng.float(), 2.0 + 8.0 * rng.float())
    (x1, y1) = (1.0 + 13.0 * rng.float(), 2.0 + 8.0 * rng.float())
    tab.point_at(map, x0 * side, y0 * side)
    tab.pointer_down()
    tab.point_at(map, x1 * side, y1 * side)
    tab.pointer_up()

    var crossed = Set<Square>()
    for step in 0..=5000 {
      part = F64(step) / 5000.0
      (x, y) = (x0 + (x1 - x0) * part, y0 + (y1 - y0) * part)
      crossed.add((x.ceil().to_int_clamped(1, 18), y.ceil().to_int_clamped(1, 12)))
    }

    changed = changed_since(tab, Game(:meadow))
    expect changed.all(square => crossed.has(square)) and changed.size == crossed.size
    tab.press("ctrl+z")
  }
}

test "a drag that leaves the map builds nothing on its way round" {
  tab = open_paused()
  drag_over(tab, [(7, 1), (7, 0), (12, 0), (12, 1)])
  expect tab.count(css(".bridge")) == 0
}

test "a drag puts down only one storefront" {
  tab = open_paused()
  tab.click("Storefront")
  drag_over(tab, [(2, 10), (6, 10)])
  expect tab.count(css(".map .storefront")) == 3
}

test "a drag that outruns the settlers says so once" {
  tab = open_paused()
  tab.click("Cottage")
  drag_over(tab, [(2, 10), (5, 10), (8, 10)])
  expect tab.count(css(".map .cottage")) == 14 and texts(tab, ".stock-cottage") == ["0 to place"]
  expect tab.count(css(".toast")) == 1 and tab.has_text(css(".toast"), "No settlers are waiting")
}

test "a cottage on the river is refused, with the reason" {
  tab = open_paused()
  tab.click("Cottage")
  click_square(tab, (10, 4))
  expect tab.count(css(".map .cottage")) == 11
  expect tab.has_text(css(".toast"), "Only a lane can cross the water.")
}

// Each ends in the cross of its Dismiss button, which is left out here.
fn notices(tab: BrowserTab) -> List<Text> {
  texts(tab, ".toast").map(text => text.replace(" ×", ""))
}

test "a click on the wrong ground builds nothing, and is explained unless that's plain to see" {
  (tool, square, expected): (Text, Square, List<Text>) = each(
    ("Lane", (1, 1), ["The woods and rocks are here to stay."]),
    ("Lane", (3, 5), ["The woods and rocks are here to stay."]),
    ("Cottage", (6, 7), ["Build beside a lane, and not on it."]),
    ("Lane", (6, 7), []),
    ("Clear", (10, 4), []),
    ("Clear", (2, 4), []),
  )
  tab = open_paused()
  tab.click(tool)
  click_square(tab, square)
  expect notices(tab) == expected and tab.is_disabled("Undo")
}

test "a fourth footbridge is refused until one of the three is cleared" {
  tab = open_paused()
  for row in 3..=5 { click_square(tab, (10, row)) }
  expect texts(tab, ".stock-lane") == ["0 bridges"] and tab.count(css(".toast")) == 0
  click_square(tab, (10, 6))
  expect changed_since(tab, Game(:banks)) == [(10, 3), (10, 4), (10, 5)]
  expect notices(tab) == ["There's no timber for another footbridge. Clear one to use it again."]

  for (tool, row) in [("Clear", 3), ("Lane", 6)] {
    tab.click(tool)
    click_square(tab, (10, row))
  }

  expect changed_since(tab, Game(:banks)) == [(10, 4), (10, 5), (10, 6)]
}

test "a right click builds nothing" {
  tab = open_paused(Game(:meadow))
  point_at_square(tab, (10, 7))
  tab.right_click(map)
  expect stored_game(tab) == Game(:meadow) and tab.is_disabled("Undo")
  click_square(tab, (10, 7))
  expect stored_game(tab).town.land.spots_with(:lane) == [spot_at(10, 7)]
}
