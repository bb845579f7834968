// Getting about the page by finger, when a swipe on the map would build.
import random
import test_tabs { BoundingBox, css }
import ./game { Game }
import ./playing { frame, map, stored_game }
import ./screens { Screen, middle }
import ./valley

with test_tabs

const fingertip = 36.0

// Scrolls from a place on the window's left that has room for a fingertip, clear of the map.
fn swipe(screen: Screen, pixels: F64) {
  town = screen.tab.bounding_box(css(frame))
  places = List
    .filled_by(21, step => (screen.height - fingertip) * F64(step) / 20.0)
    .map(top => BoundingBox { x: 0.0, y: top, width: fingertip, height: fingertip })
    .filter(place => not place.overlaps(town))
  start = if pixels > 0.0 { places.last() } else { places.first() }
  (x, y) = middle(start else panic("the map fills the screen"))

  // A browser takes the first 15 pixels to tell a swipe from a tap.
  end = y - pixels - if pixels > 0.0 { 15.0 } else { -15.0 }
  screen.finger_down((x, y))
  screen.finger_move((x, end.clamp(1.0, screen.height - 1.0)))
  screen.tab.finger_up()
}

fn swipe_to(screen: Screen, target: Str) {
  for _ in 0..20 {
    box = screen.tab.bounding_box(target)
    if screen.shows_all_of(box) { return }
    swipe(screen, (middle(box).1 - screen.height / 2.0).clamp(-250.0, 250.0))
  }

  panic("{target} can't be brought into the window")
}

fn tap(screen: Screen, label: Str) {
  swipe_to(screen, label)
  screen.tap(middle(screen.tab.bounding_box(label)))
}

test "on a phone held sideways, a finger sees the whole map, bridges the ford and undoes that" {
  set_time_limit(120s)
  (width, height) = each((844, 390), (667, 320), (915, 360))
  screen = screens.open(width, height, is_touched: true)
  screen.tab.press("x")
  swipe_to(screen, map)
  tap(screen, "Lane")
  swipe_to(screen, map)
  expect stored_game(screen.tab) == Game(:banks)

  screen.tap(middle(screen.square(10, 7)))
  var bridged = Game(:banks)
  bridged.build(:lane, valley.ford)
  expect stored_game(screen.tab) == bridged

  tap(screen, "Undo")
  swipe_to(screen, "Pause")
  expect stored_game(screen.tab) == Game(:banks)
}

test "with any tool, zoom and scrolling, a finger gets to each tool, Undo and Pause" {
  set_time_limit(180s)
  (width, height, key) =
    each((320, 320, "l"), (380, 320, "x"), (480, 320, "c"), (844, 390, "v"), (1024, 400, "s"))
  screen = screens.open(width, height, is_touched: true)
  screen.tab.set_reduced_motion(true)
  screen.tab.press(key)
  for is_zoomed in [false, true] {
    if is_zoomed { screen.tab.press_in(css(frame), "+") }
    swipe_to(screen, css(if is_zoomed { ".news" } else { frame }))
    for label in ["Lane", "Cottage", "Storefront", "Clear", "Look", "Undo"] {
      swipe_to(screen, label)
    }

    swipe_to(screen, css(frame))
    swipe_to(screen, "Pause")
  }

  expect stored_game(screen.tab) == Game(:banks)
}

test "on any screen, the whole map fits, and leaves room for a finger however it's scrolled" {
  set_time_limit(180s)
  tab = screens.open(320, 320, is_touched: true).tab
  var rng = random.new(1)
  for width in [320, 383, 384, 440, 480, 568, 667, 740, 844, 960, 961, 1280, 2560] {
    for height in [320, 321 + rng.below(80), 400 + rng.below(300), 700 + rng.below(700)] {
      tab.resize(width, height)
      town = tab.bounding_box(css(frame))
      expect town.height <= F64(height) and not tab.overflows_horizontally(css("html"))

      // At worst, what's spare is split between the top and the bottom.
      expect town.x >= fingertip or F64(height) - town.height >= 2.0 * fingertip
    }
  }
}
