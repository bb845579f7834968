// Getting about the page by finger, when a swipe on the map would build.
import test_tabs { BoundingBox, css }
import ./game { Game }
import ./playing { frame, map, stored_game }
import ./screens { Screen, middle }
import ./valley

with test_tabs

// Scrolls from somewhere that has room for a fingertip, clear of the map.
fn swipe(screen: Screen, pixels: F64) {
  town = screen.tab.bounding_box(css(frame))
  (right, bottom) = (screen.width - 20.0, screen.height - 20.0)
  (x, y) = [(20.0, 20.0), (20.0, bottom), (right, 20.0), (right, bottom)]
      .filter(
        ((x, y)) => not BoundingBox {
          x: x - 20.0,
          y: y - 20.0,
          width: 40.0,
          height: 40.0,
        }.overlaps(town)
      )
      .max_by(((_, y)) => (y > 20.0) == (pixels > 0.0))
    else panic("the map fills the screen")

  // A browser takes the first 15 pixels to tell a swipe from a tap.
  end = y - pixels - if pixels > 0.0 { 15.0 } else { -15.0 }
  screen.finger_down((x, y))
  screen.finger_move((x, end.clamp(1.0, screen.height - 1.0)))
  screen.tab.finger_up()
}

fn swipe_to(screen: Screen, target: Str) {
  for _ in 0..20 {
    box = screen.tab.bounding_box(target)
    if screen.shows_all_of(box) { return }
    swipe(screen, (middle(box).1 - screen.height / 2.0).clamp(-250.0, 250.0))
  }

  panic("{target} can't be brought into the window")
}

fn tap(screen: Screen, label: Str) {
  swipe_to(screen, label)
  screen.tap(middle(screen.tab.bounding_box(label)))
}

test "on a phone held sideways, a finger sees the whole map, bridges the ford and undoes that" {
  set_time_limit(120s)
  (width, height) = each((844, 390), (667, 320), (915, 360))
  screen = screens.open(width, height, is_touched: true)
  screen.tab.press("x")
  swipe_to(screen, map)
  tap(screen, "Lane")
  swipe_to(screen, map)
  expect stored_game(screen.tab) == Game(:banks)

  screen.tap(middle(screen.square(10, 7)))
  var bridged = Game(:banks)
  bridged.build(:lane, valley.ford)
  expect stored_game(screen.tab) == bridged

  tap(screen, "Undo")
  swipe_to(screen, "Pause")
  expect stored_game(screen.tab) == Game(:banks)
}
