import test_tabs { css, wait }
import ./blueprints
import ./game { Game }
import ./grid
import ./hand { Tool }
import ./playing { bridge_the_ford, pass_days, stored_game }
import ./screens { Screen, middle }
import ./squares { spot_at }

with test_tabs

fn click_at(screen: Screen, place: (F64, F64)) {
  screen.point_at(place)
  screen.tab.pointer_down()
  screen.tab.pointer_up()
}

// Double-clicks the button where it lies over this square.
fn double_click_over(screen: Screen, label: Str, column: Int, row: Int) {
  (button, square) = (screen.tab.bounding_box(label), screen.square(column, row))
  expect button.overlaps(square)
  x = (max(button.x, square.x) + min(button.x + button.width, square.x + square.width)) / 2.0
  y = (max(button.y, square.y) + min(button.y + button.height, square.y + square.height)) / 2.0
  screen.tab.point_at(label, x - button.x, y - button.y)
  screen.tab.double_click(label)
  expect screen.tab.count(css("dialog")) == 0
}

test "a double-click on a valley leaves the bakery behind it, and a later click clears that" {
  screen = screens.open(1366, 768)
  for label in ["Clear", "Valleys"] { screen.tab.click(label) }
  double_click_over(screen, "Two Banks", 9, 6)
  expect stored_game(screen.tab) == Game(:banks) and screen.tab.is_disabled("Undo")

  wait(2s)
  click_at(screen, middle(screen.square(9, 6)))
  expect screen.changed_since(Game(:banks)) == [(9, 6)]
}

test "a double-click on the charter's button leaves the cottage behind it" {
  set_time_limit(120s)
  before = blueprints.nearly_finished(:banks)
  screen = screens.open(1366, 768, game: before)
  screen.tab.click("Clear")
  pass_days(screen.tab, 8)
  expect before.town.land.at(spot_at(12, 12)) == :cottage
  double_click_over(screen, "Keep building", 12, 12)
  expect screen.changed_since(before).is_empty()
}

// The ways to close a dialog by pressing.
type Exit = got_it | close | valley | start_over | outside

// Opens the dialog, and returns the place to press.
fn open_for(screen: Screen, exit: Exit) -> (F64, F64) {
  tab = screen.tab
  tab.click(if exit == :got_it { "How it works" } else { "Valleys" })
  if exit == :start_over { tab.click("Start this valley over") }
  wait(1s)
  middle(match exit {
    :got_it => tab.bounding_box("Got it")
    :close => tab.bounding_box("Close")
    :valley => tab.bounding_box("Open Meadow")
    :start_over => tab.bounding_box("Start over")
    :outside => screen.square(2, 6)
  })
}

test "however presses close a dialog, with any tool, the town stays as it was until a later one" {
  set_time_limit(180s)
  (tool, is_touched) =
    (each(Tool.lane, Tool.cottage, Tool.storefront, Tool.clear), each(false, true))

  // The tool has work to do on all the grass, and in this window each place to press is over some.
  var before = Game(:meadow)
  if tool == :clear {
    for spot in 0..grid.size { before.build(:lane, spot) }
  }

  screen = screens.open(2200, 1600, game: before, is_touched: is_touched)
  screen.tab.click(tool.label)
  for exit in [Exit.got_it, Exit.close, Exit.valley, Exit.outside, Exit.start_over] {
    (x, y) = open_for(screen, exit)
    for slip in [0.0, 3.0, -3.0] {
      if is_touched { screen.tap((x + slip, y)) } else { click_at(screen, (x + slip, y)) }
      wait(300ms)
    }

    if exit == :start_over { before = Game(:meadow) }
    expect screen.tab.count(css("dialog")) == 0 and stored_game(screen.tab) == before
    if exit == :start_over { continue }

    wait(1s)
    click_at(screen, (x, y))
    expect screen.changed_since(before).size == 1
    screen.tab.press("ctrl+z")
  }
}

test "a press on the map counts once it's half a second or 30 pixels from the one in the dialog" {
  set_time_limit(120s)
  (pause, slip, changes) = each((450ms, 29.0, 0), (550ms, 0.0, 1), (0ms, 31.0, 1))
  screen = screens.open(1920, 1200, game: Game(:meadow))
  (x, y) = open_for(screen, :valley)
  click_at(screen, (x, y))
  wait(pause)
  click_at(screen, (x + slip, y))
  expect screen.changed_since(Game(:meadow)).size == changes
}

test "a double-click that closes a dialog presses no button behind it" {
  set_time_limit(120s)
  screen = screens.open(1366, 768)
  tab = screen.tab
  bridge_the_ford(tab)
  before = stored_game(tab)
  behind = each("Undo", "Next day", "Open Meadow")
  tab.click("Valleys")
  place = if behind == "Open Meadow" {
    valley = tab.bounding_box(behind)
    tab.click("Start this valley over")
    expect tab.bounding_box("Cancel").overlaps(valley)
    middle(tab.bounding_box("Cancel"))
  } else {
    middle(tab.bounding_box(css("[aria-label='{behind}']")))
  }

  screen.point_at(place)
  tab.double_click(screen.front())
  expect stored_game(tab) == before
}
