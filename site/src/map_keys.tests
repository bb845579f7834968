// The arrows and Enter. unseen.tests has how they keep the cursor in sight.
import test_tabs { css, wait }
import ./playing {
  box_of, bridge_the_ford, frame, map, open_paused, open_zoomed, point_at_square, texts,
}
import ./squares { ford }

with test_tabs

test "the keyboard builds a bridge, and doing it twice costs no more timber" {
  tab = open_paused()
  bridge_the_ford(tab)
  tab.press("enter")
  expect tab.count(css(".bridge")) == 1 and texts(tab, ".stock-lane") == ["2 bridges"]

  tab.click("Clear")
  tab.press_in(map, "space")
  expect tab.count(css(".bridge")) == 0 and texts(tab, ".stock-lane") == ["3 bridges"]
}

test "the square under the cursor is announced, and the cursor stops at the edge" {
  tab = open_paused()
  for key in ["down", "up", "left"] { tab.press_in(map, key) }
  expect texts(tab, ".square") == ["Pim the baker, column 9, row 6"]
  for _ in 0..7 { tab.press("up") }
  expect texts(tab, ".square") == ["Water, column 9, row 1"]
}

test "the keys keep their place when the map pans under a resting pointer" {
  tab = open_zoomed()
  point_at_square(tab, ford)
  for _ in 0..6 {
    tab.press_in(map, "left")
    wait(300ms)
  }

  expect texts(tab, ".square") == ["Grass, column 4, row 7"]
}

test "the arrows pan a zoomed map just far enough to show the cursor's square" {
  tab = open_zoomed()
  for _ in 0..6 { tab.press_in(map, "left") }
  for _ in 0..3 { tab.press("down") }
  (square, edge) = (box_of(tab, (5, 10)), tab.bounding_box(css(frame)))
  expect (square.x - edge.x).abs() < 0.5
  expect (square.y + square.height - edge.y - edge.height).abs() < 0.5
}
