// Fingers on the map. A place in the frame is in pixels of the screen, and one on the map is in its
// own units, of which a square has 48.
import test_tabs { BrowserTab, css }
import ./game { Game }
import ./hand { Tool }
import ./playing { frame, map, open_touch_screen, stored_game, texts }

with test_tabs

const building_tools = [Tool.lane, Tool.cottage, Tool.storefront, Tool.clear]

test "a pinch zooms the map and changes nothing, whatever the tool and the square" {
  tool = each(building_tools)
  tab = open_touch_screen()
  tab.click(tool.label)

  // That's Pim's bakery, or else grass.
  (x, y) = if tool == :clear { (408.0, 264.0) } else { (312.0, 216.0) }
  tab.finger_down(map, x, y)
  tab.finger_move(map, x - 3.0, y)
  tab.finger_down(map, x + 96.0, y, finger: 2)
  tab.finger_move(map, x + 192.0, y, finger: 2)
  tab.finger_up(finger: 2)
  tab.finger_move(map, x - 144.0, y)
  tab.finger_up()
  expect stored_game(tab) == Game(:banks) and tab.is_disabled("Undo")
  expect tab.bounding_box(map).width > 1.5 * tab.bounding_box(css(frame)).width
}

test "a finger builds as it lifts, and a mouse as its button goes down" {
  tab = open_touch_screen()
  tab.click("Cottage")
  tab.finger_down(map, 72.0, 168.0)
  expect texts(tab, ".stock-cottage") == ["3 to place"]
  tab.finger_up()
  expect texts(tab, ".stock-cottage") == ["2 to place"]

  tab.point_at(map, 120.0, 168.0)
  tab.pointer_down()
  expect texts(tab, ".stock-cottage") == ["1 to place"]
}

test "a finger's drag lays four lanes without moving the map, and one Undo takes them back" {
  tab = open_touch_screen()
  tab.set_reduced_motion(true)
  tab.press_in(css(frame), "+")
  before = tab.bounding_box(map)
  tab.finger_down(map, 228.0, 216.0)
  tab.finger_move(map, 360.0, 216.0)
  tab.finger_up()

  var expected = Game(:banks)
  for spot in 76..=79 { expected.build(:lane, spot) }
  expect stored_game(tab) == expected and tab.bounding_box(map) == before
  tab.click("Undo")
  expect stored_game(tab) == Game(:banks) and tab.is_disabled("Undo")
}
