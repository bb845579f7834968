// Squares that are out of the window or the map's frame, or under something that's drawn over the
// map.
import random
import test_tabs { BoundingBox, BrowserTab, css, role, wait }
import ./game { Game }
import ./playing {
  WindowSize, box_in, box_of, changed_since, click_square, drag_over, frame, is_all_shown, map,
  middle, open_paused, open_zoomed, point_at, scroll_page, scrolled, stored_game, texts,
}
import ./squares { tillys_bakery }

with test_tabs

test "the arrows keep the cursor in the window, and Enter does nothing once it's scrolled away" {
  set_time_limit(120s)
  window = (911, 433)
  tab = open_paused(window: window)
  tab.focus(map)
  scroll_page(tab, -5000.0)
  for key in ["down", "right", "down", "down", "down", "down", "down"] { tab.press(key) }
  expect is_all_shown(box_of(tab, (11, 12)), window)
  tab.press("enter")
  expect changed_since(tab, Game(:banks)) == [(11, 12)]

  for _ in 0..11 { tab.press("up") }
  expect is_all_shown(box_of(tab, (11, 1)), window)
  scroll_page(tab, 100.0)
  for _ in 0..2 { tab.press("enter") }
  expect texts(tab, ".square") == ["Grass, column 11, row 1"]
  expect changed_since(tab, Game(:banks)) == [(11, 12)]
}

test "a drag that leaves a zoomed frame clears no cottage that's out of sight" {
  tab = open_zoomed()
  tab.click("Clear")
  drag_over(tab, [tillys_bakery, (13, 6)])
  expect tab.count(css(".map .cottage")) == 11
}

test "the keyboard's cursor doesn't walk out of a zoomed frame" {
  tab = open_zoomed()
  for _ in 0..6 { tab.press_in(map, "left") }
  expect tab.bounding_box(css(".cursor")).overlaps(tab.bounding_box(css(frame)))
}

// Does the steps, and returns how many squares changed. Each has to have been at least partly in
// the window, and more than a pixel into the frame.
fn expect_work_in_sight(tab: BrowserTab, window: WindowSize, steps: fn()) -> Int {
  (before, drawn, edge) = (stored_game(tab), tab.bounding_box(map), tab.bounding_box(css(frame)))
  bounds = [
    BoundingBox { x: 0.0, y: 0.0, width: F64(window.0), height: F64(window.1) },
    BoundingBox {
      x: edge.x + 1.0,
      y: edge.y + 1.0,
      width: edge.width - 2.0,
      height: edge.height - 2.0,
    },
  ]

  steps()
  changed = changed_since(tab, before)
  for square in changed {
    expect bounds.all(bound => bound.overlaps(box_in(drawn, square)))
  }

  changed.size
}

test "wherever the page is scrolled to, the pointer and the keys work only in the window" {
  set_time_limit(180s)
  (window, is_zoomed) = each(((911, 433), false), ((1280, 500), true), ((360, 330), false))
  tab = open_paused(Game(:meadow), window: window)
  tab.set_reduced_motion(true)
  if is_zoomed { tab.press_in(css(frame), "+") }
  tab.press_in(map, "down")

  var rng = random.new(u64(window.0)), dragged = 0
  for _ in 0..5 {
    scroll_page(tab, F64(rng.below(250)) - scrolled(tab))
    _ = expect_work_in_sight(tab, window, () => tab.press("enter"))

    town = tab.bounding_box(css(frame))
    x = town.x + town.width * (0.2 + 0.6 * rng.float())
    y = (max(town.y, 0.0) + min(town.y + town.height, F64(window.1))) / 2.0
    dragged += expect_work_in_sight(tab, window, () => {
      point_at(tab, (x, y))
      tab.pointer_down()
      for end in [1.0, y, F64(window.1) - 1.0, y] { point_at(tab, (x, end)) }
      tab.pointer_up()
    })

    // The mouse rests on the map, and mustn't take the cursor as the page scrolls under it.
    (arrow, row) = if rng.below(2) == 0 { ("up", 1) } else { ("down", 12) }
    for _ in 0..11 { tab.press(arrow) }
    wait(300ms)
    expect tab.has_text(css(".square"), "row {row}") and tab.count(css(".cursor")) == 1
    cursor = tab.bounding_box(css(".cursor"))
    expect is_all_shown(cursor, window) and cursor.overlaps(tab.bounding_box(css(frame)))
  }

  expect dragged > 0
}

test "wherever the map is zoomed and panned to, the pointer and the keys work only in sight" {
  set_time_limit(180s)
  window = (1280, 800)
  tab = open_paused(Game(:meadow), window: window)
  tab.set_reduced_motion(true)
  arrows = ["left", "up", "right", "down"]
  var rng = random.new(1), dragged = 0, keyed = 0
  for zoom in ["+", "+", "-", "+"] {
    tab.press_in(css(frame), zoom)
    for (x, y) in [(-100.0, 250.0), (400.0, -100.0), (1100.0, 250.0), (400.0, 650.0)] {
      for _ in 0..rng.below(6) { tab.press_in(css(frame), arrows[rng.below(4)]) }
      keyed += expect_work_in_sight(tab, window, () => tab.press_in(map, "enter"))
      dragged += expect_work_in_sight(tab, window, () => {
        tab.point_at(css(frame), 400.0, 250.0)
        tab.pointer_down()
        tab.point_at(css(frame), x, y)
        tab.pointer_up()
      })

      arrow = arrows[rng.below(4)]
      for _ in 0..=rng.below(10) { tab.press_in(map, arrow) }
      expect tab.bounding_box(css(".cursor")).overlaps(tab.bounding_box(css(frame)))
    }
  }

  expect dragged > 0 and keyed > 0
}

fn lies_within(box: BoundingBox, cover: BoundingBox) -> Bool {
  cover.x <= box.x
    and box.x + box.width <= cover.x + cover.width
    and cover.y <= box.y
    and box.y + box.height <= cover.y + cover.height
}

test "neither a drag nor Enter works on a square that a notice covers" {
  set_time_limit(120s)
  tab = open_paused(Game(:meadow), window: (667, 320))
  scroll_page(tab, 100.0)
  click_square(tab, (1, 2))
  notice = tab.bounding_box(css(".toast"))
  (column, row) = List
      .filled_by(12, i => (12, i + 1))
      .first_where(((column, row)) => lies_within(box_of(tab, (column, row)), notice))
    else panic("the notice covers a square")

  point_at(tab, middle(box_of(tab, (column, row - 3))))
  tab.pointer_down()
  for step in [-2, 0, -3] { point_at(tab, middle(box_of(tab, (column, row + step)))) }
  tab.pointer_up()
  for key in ["down", "down", "down", "enter"] { tab.press(key) }
  expect not changed_since(tab, Game(:meadow)).has((column, row))

  tab.click("Dismiss")
  for key in ["left", "right", "enter"] { tab.press_in(map, key) }
  expect changed_since(tab, Game(:meadow)).has((column, row))
}

test "a click doesn't go through a tip to a square that it hides" {
  tab = open_paused(Game(:meadow), window: (1366, 768))
  point_at(tab, middle(box_of(tab, (2, 3))))
  tab.press_in("Cottage", "shift+tab")
  wait(600ms)
  expect tab.bounding_box(role(:tooltip)).overlaps(box_of(tab, (2, 3)))
  tab.pointer_down()
  tab.pointer_up()
  expect changed_since(tab, Game(:meadow)).is_empty()

  tab.hover(css("h1"))
  wait(600ms)
  click_square(tab, (2, 3))
  expect changed_since(tab, Game(:meadow)) == [(2, 3)]
}
