import test_tabs { BrowserTab, role, wait }
import ../game { Game }
import ../playing { click_square }
import ../screens { middle }

with test_tabs

fn rest_on(tab: BrowserTab, target: Str) {
  tab.hover(target)
  wait(600ms)
  expect tab.is_visible(role(:tooltip))
}

test "one click takes a tool or Undo from under the tip of the button above it" {
  set_time_limit(120s)
  (width, height) = each((1366, 768), (1920, 1000))
  screen = screens.open(width, height)
  tab = screen.tab
  click_square(tab, 9, 6)
  tab.click("Clear")
  for (above, label) in [("Lane", "Cottage"), ("Cottage", "Storefront"), ("Look", "Undo")] {
    rest_on(tab, above)
    screen.point_at(middle(tab.bounding_box(label)))
    tab.pointer_down()
    tab.pointer_up()
    if label != "Undo" { expect tab.attribute(label, "aria-pressed") == "true" }
  }

  expect screen.changed_since(Game(:banks)).is_empty()
}
