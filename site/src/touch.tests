// Fingers on the map. A position in the frame is in pixels of the screen.
import random
import test_tabs { BrowserTab, css, open_blank_tab, wait }
import ./game { Game }
import ./land { Work }
import ./playing {
  click_square, frame, map, open_paused, point_at_square, slide_to_square, store_game, stored_game,
  texts, touch_square,
}
import ./random_play
import ./squares { ford, pims_bakery, spot_at, spot_of, tillys_bakery }
import ./tool { Tool }

with test_tabs

const building_tools = [Tool.lane, Tool.cottage, Tool.storefront, Tool.clear]

test "a finger builds as it lifts, and a mouse as its button goes down" {
  tab = open_paused(is_touched: true)
  tab.click("Cottage")
  touch_square(tab, (2, 4))
  expect texts(tab, ".stock-cottage") == ["3 to place"]
  tab.finger_up()
  expect texts(tab, ".stock-cottage") == ["2 to place"]

  point_at_square(tab, (3, 4))
  tab.pointer_down()
  expect texts(tab, ".stock-cottage") == ["1 to place"]
}

test "a finger's drag lays four lanes without moving the map, and one Undo takes them back" {
  tab = open_paused(is_touched: true)
  tab.set_reduced_motion(true)
  tab.press_in(css(frame), "+")
  before = tab.bounding_box(map)
  touch_square(tab, (5, 5), right: 12.0)
  slide_to_square(tab, (8, 5))
  tab.finger_up()

  var expected = Game(:banks)
  for column in 5..=8 { expected.build(:lane, spot_at(column, 5)) }
  expect stored_game(tab) == expected and tab.bounding_box(map) == before
  tab.click("Undo")
  expect stored_game(tab) == Game(:banks) and tab.is_disabled("Undo")
}

test "the page fits a phone, and a finger lays a lane without moving the map" {
  tab = open_blank_tab()
  tab.add_touch_screen()
  tab.resize(360, 740)
  tab.visit("/")
  expect not tab.overflows_horizontally(css("html"))

  tab.click("Zoom in")
  left = tab.bounding_box(map).x
  touch_square(tab, (8, 5))
  slide_to_square(tab, (12, 5))
  tab.finger_up()
  expect tab.count(css(".bridge")) == 1 and tab.bounding_box(map).x == left
  expect (tab.attribute(css(".lanes"), "d") else "").starts_with(
    "M360 216h48M408 216h48M456 216h48M504 216h48M552 216h0"
  )

  tab.click("Look")
  touch_square(tab, (8, 5))
  slide_to_square(tab, (10, 5))
  tab.finger_up()
  expect tab.bounding_box(map).x > left
}

// This goes by where the browser has drawn the map.
fn square_at(tab: BrowserTab, x: F64, y: F64) -> Int {
  (drawn, edge) = (tab.bounding_box(map), tab.bounding_box(css(frame)))
  width = drawn.width / 18.0
  column = ((edge.x + x - drawn.x) / width).floor().to_int_clamped(0, 17)
  row = ((edge.y + y - drawn.y) / width).floor().to_int_clamped(0, 11)
  row * 18 + column
}

// A finger that has been alone since it landed. `square` is where its work has got to.
data Lone { landed_x: F64, square: Int, has_begun: Bool = false }

// The slow model's work. Fingers only slide sideways here, so they pass the squares in order.
fn Lone.work_to(edit self, edit game: Game, work: Work, end: Int) {
  if not @has_begun { game.build(work, @square) }
  if work != :storefront {
    for spot in min(@square, end)..=max(@square, end) { game.build(work, spot) }
  }

  @square = end
  @has_begun = true
}

test "with any tool, and however fingers come and go, only a lone one works, as it lifts or slides" {
  set_time_limit(180s)
  tool = each(building_tools)
  work = tool.work else panic("these tools all work")
  var rng = random.new(u64(Int(tool)))
  var expected = if tool == :clear { random_play.scattered(edit rng) } else { Game(:meadow) }
  tab = open_paused(is_touched: true)
  store_game(tab, expected)
  tab.click(tool.label)

  var down = Map<Int, (F64, F64)>(), lone: Lone? = none, works = 0
  for _ in 0..60 {
    before = copy expected
    if down.is_empty() or (down.size < 3 and rng.below(5) == 0) {
      finger = [1, 2, 3].first_where(number => not down.has(number)) else panic("one is free")
      (x, y) = (F64(200 + rng.below(400)), F64(50 + rng.below(400)))
      lone = if down.is_empty() { Lone { landed_x: x, square: square_at(tab, x, y) } } else { none }
      down[finger] = (x, y)
      tab.finger_down(css(frame), x, y, finger: finger)
    } else {
      finger = down.keys()[rng.below(down.size)]
      (from, y) = copy down[finger]
      match rng.below(10) {
        0 => {
          (down, lone) = (Map(), none)
          tab.cancel_touch()
        }
        1..=5 => {
          if edit lone is some(held) { held.work_to(edit expected, work, copy held.square) }
          _ = down.swap_remove(finger)
          lone = none
          tab.finger_up(finger: finger)
        }
        else => {
          x = (from + [-90.0, -7.0, 7.0, 90.0][rng.below(4)]).clamp(20.0, 780.0)
          if edit lone is some(held) and (held.has_begun or (x - held.landed_x).abs() > 10.0) {
            held.work_to(edit expected, work, square_at(tab, x, y))
          }

          down[finger] = (x, y)
          tab.finger_move(css(frame), x, y, finger: finger)
        }
      }
    }

    expect stored_game(tab) == expected
    if expected != before { works += 1 }
  }

  expect works > 2
}

test "a finger begins its work once it's more than 10 pixels from where it landed, at any zoom" {
  tab = open_paused(is_touched: true)
  tab.set_reduced_motion(true)
  store_game(tab, Game(:meadow))
  tab.click("Storefront")
  for _ in 0..each(0, 2) { tab.press_in(css(frame), "+") }

  tab.finger_down(css(frame), 398.0, 250.0)
  for (x, y) in [(408.0, 250.0), (388.0, 250.0), (405.0, 257.0)] {
    tab.finger_move(css(frame), x, y)
  }

  expect stored_game(tab) == Game(:meadow)
  tab.finger_move(css(frame), 406.0, 258.0)
  expect stored_game(tab).town.land.spots_with(:storefront) == [square_at(tab, 398.0, 250.0)]
}

test "a pinch zooms the map and changes nothing, whatever the tool and the square" {
  set_time_limit(120s)
  tool = each(building_tools)
  tab = open_paused(is_touched: true)
  tab.click(tool.label)

  // The other square is grass.
  (column, row) = if tool == :clear { pims_bakery } else { (7, 5) }
  touch_square(tab, (column, row))
  slide_to_square(tab, (column, row), right: -3.0)
  touch_square(tab, (column + 2, row), finger: 2)
  slide_to_square(tab, (column + 4, row), finger: 2)
  tab.finger_up(finger: 2)
  slide_to_square(tab, (column - 3, row))
  tab.finger_up()
  expect stored_game(tab) == Game(:banks) and tab.is_disabled("Undo")
  expect tab.bounding_box(map).width > 1.5 * tab.bounding_box(css(frame)).width
}

// Returns where the map is drawn after each part of a pinch.
fn pinch_with(tool: Tool) -> List<List<Int>> {
  tab = open_paused(is_touched: true, browser: tool.name)
  tab.click(tool.label)
  tab.finger_down(css(frame), 300.0, 200.0)
  tab.finger_down(css(frame), 400.0, 250.0, finger: 2)

  var drawn = List<List<Int>>()
  for (finger, x, y) in [
    (2, 500.0, 300.0), (1, 100.0, 100.0), (1, 350.0, 250.0), (2, 780.0, 500.0),
  ] {
    tab.finger_move(css(frame), x, y, finger: finger)
    drawn.push(map_as_drawn(tab))
  }

  tab.finger_up(finger: 2)
  tab.finger_move(css(frame), 300.0, 220.0)
  drawn.push(map_as_drawn(tab))
  expect stored_game(tab) == Game(:banks) and tab.count(css(".inspected")) == 0
  drawn
}

fn map_as_drawn(tab: BrowserTab) -> List<Int> {
  drawn = tab.bounding_box(map)
  [drawn.x, drawn.y, drawn.width].map(pixels => pixels.round().to_int_clamped(-9999, 9999))
}

test "two fingers move the map with every tool just as they do with Look" {
  set_time_limit(120s)
  with_look = pinch_with(:look)
  expect Set.of(with_look).size == 5
  for tool in building_tools { expect pinch_with(tool) == with_look }
}

test "a pinch does no work when one of its fingers misses the map" {
  misses_first = each(false, true)
  tab = open_paused(is_touched: true)
  tab.click("Clear")
  if misses_first { tab.finger_down(css(".news"), 50.0, 20.0, finger: 2) }
  touch_square(tab, pims_bakery)
  if not misses_first { tab.finger_down(css(".news"), 50.0, 20.0, finger: 2) }
  tab.finger_up(finger: 2)
  slide_to_square(tab, (7, 6))
  tab.finger_up()
  expect stored_game(tab) == Game(:banks)
}

test "a second finger ends a drag, and builds nothing itself" {
  tab = open_blank_tab()
  tab.add_touch_screen()
  tab.visit("/")
  tab.click("Cottage")
  touch_square(tab, (2, 4))
  slide_to_square(tab, (2, 4), right: 16.0)
  touch_square(tab, (13, 4), finger: 2)
  slide_to_square(tab, (4, 4))
  tab.finger_up(finger: 2)
  tab.finger_up()
  expect texts(tab, ".stock-cottage") == ["2 to place"]
}

test "a second finger puts down no second storefront" {
  tab = open_paused(is_touched: true)
  tab.click("Storefront")
  touch_square(tab, (2, 4))
  slide_to_square(tab, (2, 4), right: 16.0)
  touch_square(tab, (13, 4), finger: 2)
  for finger in [1, 2] { tab.finger_up(finger: finger) }
  expect tab.count(css(".map .storefront")) == 3
}

type Interruption = call | other_window | other_tab | rules | valleys | other_tool | undo

test "however a touch is interrupted before its work began, it does nothing, and the next works" {
  set_time_limit(180s)
  tab = open_paused(is_touched: true)
  tab.click("Clear")
  touch_square(tab, pims_bakery)
  interruption = each(Interruption.all)
  match interruption {
    :call => tab.cancel_touch()
    :other_window => {
      tab.hide()
      tab.show()
    }
    :other_tab => store_game(tab, Game(:banks))
    :rules | :valleys => {
      tab.press_in(if interruption == :rules { "How it works" } else { "Valleys" }, "enter")
      wait(100ms)
      tab.press("escape")
    }
    :other_tool => for key in ["l", "x"] { tab.press(key) }
    :undo => tab.press("ctrl+z")
  }

  if interruption != :call { tab.finger_up() }
  expect stored_game(tab) == Game(:banks)
  touch_square(tab, pims_bakery)
  tab.finger_up()
  expect stored_game(tab).town.shops.keys() == [spot_of(tillys_bakery)]
}

test "a finger that's lifted behind a dialog, or by an incoming call, isn't waited for" {
  tab = open_paused(is_touched: true)
  tab.click("Cottage")
  touch_square(tab, (2, 4))
  slide_to_square(tab, (2, 4), right: 16.0)
  if each(false, true) {
    tab.press_in("How it works", "enter")
    tab.finger_up()
    tab.click("Got it")
  } else {
    tab.cancel_touch()
  }

  touch_square(tab, (13, 4), finger: 2)
  tab.finger_up(finger: 2)
  expect texts(tab, ".stock-cottage") == ["1 to place"]
}

test "with Look a tap or a drag inspects, and with a building tool two quick taps don't zoom" {
  tab = open_paused(is_touched: true)
  tab.click("Look")
  for (bakery, title) in [(pims_bakery, "Pim the baker"), (tillys_bakery, "Tilly the baker")] {
    touch_square(tab, bakery)
    expect texts(tab, ".inspector h2") != [title]
    tab.finger_up()
    expect texts(tab, ".inspector h2") == [title]
  }

  touch_square(tab, pims_bakery)
  slide_to_square(tab, (7, 6))
  expect texts(tab, ".inspector h2") == ["Pim the baker"]
  tab.finger_up()

  tab.click("Lane")
  for _ in 0..2 {
    touch_square(tab, ford)
    tab.finger_up()
  }

  expect tab.count(css(".zoomed")) == 0 and texts(tab, ".stock-lane") == ["2 bridges"]
}

test "two quick clicks with a building tool don't zoom" {
  tab = open_paused()
  click_square(tab, ford)
  click_square(tab, ford)
  expect tab.count(css(".zoomed")) == 0 and texts(tab, ".stock-lane") == ["2 bridges"]
}
