// Squares that are out of the window, or under something that's drawn over the map.
import random
import test_tabs { BoundingBox, css, wait }
import ./game { Game }
import ./playing { click_square, frame, map, stored_game, texts }
import ./screens { Screen, middle }

with test_tabs

test "the arrows keep the cursor in the window, and Enter does nothing once it's scrolled away" {
  set_time_limit(120s)
  screen = screens.open(911, 433)
  tab = screen.tab
  tab.focus(map)
  screen.scroll_by(-5000.0)
  for key in ["down", "right", "down", "down", "down", "down", "down"] { tab.press(key) }
  expect screen.shows_all_of(screen.square(11, 12))
  tab.press("enter")
  expect screen.changed_since(Game(:banks)) == [(11, 12)]

  for _ in 0..11 { tab.press("up") }
  expect screen.shows_all_of(screen.square(11, 1))
  screen.scroll_by(100.0)
  for _ in 0..2 { tab.press("enter") }
  expect texts(tab, ".square") == ["Grass, column 11, row 1"]
  expect screen.changed_since(Game(:banks)) == [(11, 12)]
}

// Does the steps, and returns how many squares changed. Each has to have been at least partly in
// the window and in the frame.
fn expect_work_in_sight(screen: Screen, steps: fn()) -> Int {
  (before, corner) = (stored_game(screen.tab), screen.square(1, 1))
  bounds = [
    screen.tab.bounding_box(css(frame)),
    BoundingBox { x: 0.0, y: 0.0, width: screen.width, height: screen.height },
  ]

  steps()
  changed = screen.changed_since(before)
  for (column, row) in changed {
    (x, y) = (corner.x + corner.width * F64(column - 1), corner.y + corner.height * F64(row - 1))
    expect bounds.all(bound => bound.overlaps(BoundingBox { ..corner, x, y }))
  }

  changed.size
}

test "wherever the page is scrolled to, the pointer and the keys work only in the window" {
  set_time_limit(180s)
  (width, height, is_zoomed) = each((911, 433, false), (1280, 500, true), (360, 330, false))
  screen = screens.open(width, height, game: Game(:meadow))
  tab = screen.tab
  tab.set_reduced_motion(true)
  if is_zoomed { tab.press_in(css(frame), "+") }
  tab.press_in(map, "down")

  var rng = random.new(u64(width)), dragged = 0
  for _ in 0..5 {
    screen.scroll_by(F64(rng.below(250)) - screen.scrolled())
    _ = expect_work_in_sight(screen, () => tab.press("enter"))

    town = tab.bounding_box(css(frame))
    x = town.x + town.width * (0.2 + 0.6 * rng.float())
    y = (max(town.y, 0.0) + min(town.y + town.height, screen.height)) / 2.0
    dragged += expect_work_in_sight(screen, () => {
      screen.point_at((x, y))
      tab.pointer_down()
      for end in [1.0, y, screen.height - 1.0, y] { screen.point_at((x, end)) }
      tab.pointer_up()
    })

    // The mouse rests on the map, and mustn't take the cursor as the page scrolls under it.
    (arrow, row) = if rng.below(2) == 0 { ("up", 1) } else { ("down", 12) }
    for _ in 0..11 { tab.press(arrow) }
    wait(300ms)
    expect tab.has_text(css(".square"), "row {row}") and tab.count(css(".cursor")) == 1
    cursor = tab.bounding_box(css(".cursor"))
    expect screen.shows_all_of(cursor) and cursor.overlaps(tab.bounding_box(css(frame)))
  }

  expect dragged > 0
}

fn lies_within(box: BoundingBox, cover: BoundingBox) -> Bool {
  cover.x <= box.x
    and box.x + box.width <= cover.x + cover.width
    and cover.y <= box.y
    and box.y + box.height <= cover.y + cover.height
}

test "neither a drag nor Enter works on a square that a notice covers" {
  set_time_limit(120s)
  screen = screens.open(667, 320, game: Game(:meadow))
  tab = screen.tab
  screen.scroll_by(100.0)
  click_square(tab, (1, 2))
  notice = tab.bounding_box(css(".toast"))
  (column, row) = List
      .filled_by(12, i => (12, i + 1))
      .first_where(((column, row)) => lies_within(screen.square(column, row), notice))
    else panic("the notice covers a square")

  screen.point_at(middle(screen.square(column, row - 3)))
  tab.pointer_down()
  for step in [-2, 0, -3] { screen.point_at(middle(screen.square(column, row + step))) }
  tab.pointer_up()
  for key in ["down", "down", "down", "enter"] { tab.press(key) }
  expect not screen.changed_since(Game(:meadow)).has((column, row))

  tab.click("Dismiss")
  for key in ["left", "right", "enter"] { tab.press_in(map, key) }
  expect screen.changed_since(Game(:meadow)).has((column, row))
}
