import test_tabs { BrowserTab, css, wait }
import ./blueprints
import ./game { Game }
import ./grid
import ./playing {
  Position, box_of, bridge_the_ford, changed_since, click_at, front, middle, open_paused, pass_days,
  point_at, stored_game, tap_at,
}
import ./squares { Square, pims_bakery, spot_at }
import ./tool { Tool }

with test_tabs

// Double-clicks the button where it lies over this square.
fn double_click_over(tab: BrowserTab, label: Str, square: Square) {
  (button, behind) = (tab.bounding_box(label), box_of(tab, square))
  expect button.overlaps(behind)
  x = (max(button.x, behind.x) + min(button.x + button.width, behind.x + behind.width)) / 2.0
  y = (max(button.y, behind.y) + min(button.y + button.height, behind.y + behind.height)) / 2.0
  tab.point_at(label, x - button.x, y - button.y)
  tab.double_click(label)
  expect tab.count(css("dialog")) == 0
}

test "a double-click on a valley leaves the bakery behind it, and a later click clears that" {
  tab = open_paused(window: (1366, 768))
  for label in ["Clear", "Valleys"] { tab.click(label) }
  double_click_over(tab, "Two Banks", pims_bakery)
  expect stored_game(tab) == Game(:banks) and tab.is_disabled("Undo")

  wait(2s)
  click_at(tab, middle(box_of(tab, pims_bakery)))
  expect changed_since(tab, Game(:banks)) == [pims_bakery]
}

test "a double-click on the charter's button leaves the cottage behind it" {
  set_time_limit(120s)
  before = blueprints.nearly_finished(:banks)
  tab = open_paused(before, window: (1366, 768))
  tab.click("Clear")
  pass_days(tab, 8)
  expect before.town.land.at(spot_at(12, 12)) == :cottage
  double_click_over(tab, "Keep building", (12, 12))
  expect changed_since(tab, before).is_empty()
}

// The ways to close a dialog by pressing.
type Exit = got_it | close | valley | start_over | outside

// Opens the dialog, and returns the position to press.
fn open_for(tab: BrowserTab, exit: Exit) -> Position {
  tab.click(if exit == :got_it { "How it works" } else { "Valleys" })
  if exit == :start_over { tab.click("Start this valley over") }
  wait(1s)
  middle(match exit {
    :got_it => tab.bounding_box("Got it")
    :close => tab.bounding_box("Close")
    :valley => tab.bounding_box("Open Meadow")
    :start_over => tab.bounding_box("Start over")
    :outside => box_of(tab, (2, 6))
  })
}

test "however presses close a dialog, with any tool, the town stays as it was until a later one" {
  set_time_limit(180s)
  (tool, is_touched) =
    (each(Tool.lane, Tool.cottage, Tool.storefront, Tool.clear), each(false, true))

  // The tool has work to do on all the grass, and in this window each position to press is over
  // some.
  var before = Game(:meadow)
  if tool == :clear {
    for spot in 0..grid.size { before.build(:lane, spot) }
  }

  tab = open_paused(before, window: (2200, 1600), is_touched: is_touched)
  tab.click(tool.label)
  for exit in [Exit.got_it, Exit.close, Exit.valley, Exit.outside, Exit.start_over] {
    (x, y) = open_for(tab, exit)
    for slip in [0.0, 3.0, -3.0] {
      if is_touched { tap_at(tab, (x + slip, y)) } else { click_at(tab, (x + slip, y)) }
      wait(300ms)
    }

    if exit == :start_over { before = Game(:meadow) }
    expect tab.count(css("dialog")) == 0 and stored_game(tab) == before
    if exit == :start_over { continue }

    wait(1s)
    click_at(tab, (x, y))
    expect changed_since(tab, before).size == 1
    tab.press("ctrl+z")
  }
}

test "a press on the map counts once it's half a second or 30 pixels from the one in the dialog" {
  set_time_limit(120s)
  (pause, slip, changes) = each((450ms, 29.0, 0), (550ms, 0.0, 1), (0ms, 31.0, 1))
  tab = open_paused(Game(:meadow), window: (1920, 1200))
  (x, y) = open_for(tab, :valley)
  click_at(tab, (x, y))
  wait(pause)
  click_at(tab, (x + slip, y))
  expect changed_since(tab, Game(:meadow)).size == changes
}

test "a double-click that closes a dialog presses no button behind it" {
  set_time_limit(120s)
  tab = open_paused(window: (1366, 768))
  bridge_the_ford(tab)
  before = stored_game(tab)
  behind = each("Undo", "Next day", "Open Meadow")
  tab.click("Valleys")
  position = if behind == "Open Meadow" {
    valley = tab.bounding_box(behind)
    tab.click("Start this valley over")
    expect tab.bounding_box("Cancel").overlaps(valley)
    middle(tab.bounding_box("Cancel"))
  } else {
    middle(tab.bounding_box(css("[aria-label='{behind}']")))
  }

  point_at(tab, position)
  tab.double_click(front(tab))
  expect stored_game(tab) == before
}
