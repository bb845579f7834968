// Getting about the page by finger, when a swipe on the map would build.
import random
import test_tabs { BoundingBox, BrowserTab, css }
import ./game { Game }
import ./playing {
  WindowSize, box_of, frame, is_all_shown, map, middle, open_paused, slide_to, stored_game, tap_at,
  touch_at,
}
import ./squares { ford }
import ./valley

with test_tabs

const fingertip = 36.0

// Scrolls from a position on the window's left that has room for a fingertip, clear of the map.
fn swipe(tab: BrowserTab, height: F64, pixels: F64) {
  town = tab.bounding_box(css(frame))
  clear = List
    .filled_by(21, step => (height - fingertip) * F64(step) / 20.0)
    .map(top => BoundingBox { x: 0.0, y: top, width: fingertip, height: fingertip })
    .filter(box => not box.overlaps(town))
  start = if pixels > 0.0 { clear.last() } else { clear.first() }
  (x, y) = middle(start else panic("the map fills the screen"))

  // A browser takes the first 15 pixels to tell a swipe from a tap.
  end = y - pixels - if pixels > 0.0 { 15.0 } else { -15.0 }
  touch_at(tab, (x, y))
  slide_to(tab, (x, end.clamp(1.0, height - 1.0)))
  tab.finger_up()
}

fn swipe_to(tab: BrowserTab, window: WindowSize, target: Str) {
  height = F64(window.1)
  for _ in 0..20 {
    box = tab.bounding_box(target)
    if is_all_shown(box, window) { return }
    swipe(tab, height, (middle(box).1 - height / 2.0).clamp(-250.0, 250.0))
  }

  panic("{target} can't be brought into the window")
}

fn swipe_and_tap(tab: BrowserTab, window: WindowSize, label: Str) {
  swipe_to(tab, window, label)
  tap_at(tab, middle(tab.bounding_box(label)))
}

test "on a phone held sideways, a finger sees the whole map, bridges the ford and undoes that" {
  set_time_limit(120s)
  window = each((844, 390), (667, 320), (915, 360))
  tab = open_paused(window: window, is_touched: true)
  tab.press("x")
  swipe_to(tab, window, map)
  swipe_and_tap(tab, window, "Lane")
  swipe_to(tab, window, map)
  expect stored_game(tab) == Game(:banks)

  tap_at(tab, middle(box_of(tab, ford)))
  var bridged = Game(:banks)
  bridged.build(:lane, valley.ford)
  expect stored_game(tab) == bridged

  swipe_and_tap(tab, window, "Undo")
  swipe_to(tab, window, "Pause")
  expect stored_game(tab) == Game(:banks)
}

test "with any tool, zoom and scrolling, a finger gets to each tool, Undo and Pause" {
  set_time_limit(180s)
  (window, key) = each(
    ((320, 320), "l"),
    ((380, 320), "x"),
    ((480, 320), "c"),
    ((844, 390), "v"),
    ((1024, 400), "s"),
  )
  tab = open_paused(window: window, is_touched: true)
  tab.set_reduced_motion(true)
  tab.press(key)
  for is_zoomed in [false, true] {
    if is_zoomed { tab.press_in(css(frame), "+") }
    swipe_to(tab, window, css(if is_zoomed { ".news" } else { frame }))
    for label in ["Lane", "Cottage", "Storefront", "Clear", "Look", "Undo"] {
      swipe_to(tab, window, label)
    }

    swipe_to(tab, window, css(frame))
    swipe_to(tab, window, "Pause")
  }

  expect stored_game(tab) == Game(:banks)
}

test "on any screen, the whole map fits, and leaves room for a finger however it's scrolled" {
  set_time_limit(180s)
  tab = open_paused(window: (320, 320), is_touched: true)
  var rng = random.new(1)
  for width in [320, 383, 384, 440, 480, 568, 667, 740, 844, 960, 961, 1280, 2560] {
    for height in [320, 321 + rng.below(80), 400 + rng.below(300), 700 + rng.below(700)] {
      tab.resize(width, height)
      town = tab.bounding_box(css(frame))
      expect town.height <= F64(height) and not tab.overflows_horizontally(css("html"))

      // At worst, what's spare is split between the top and the bottom.
      expect town.x >= fingertip or F64(height) - town.height >= 2.0 * fingertip
    }
  }
}
