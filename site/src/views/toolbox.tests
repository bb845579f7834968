import test_tabs { BrowserTab, css, role, wait }
import ../game { Game }
import ../playing { changed_since, click_at, click_square, middle, open_paused }
import ../squares { ford }
import ../trade { Trade }

with test_tabs

// A press hides a tip until the pointer has been away.
fn rest_on(tab: BrowserTab, target: Str) {
  tab.hover(css("h1"))
  tab.hover(target)
  wait(600ms)
  expect tab.is_visible(role(:tooltip))
}

test "one click takes a tool or Undo from under the tip of the button above it" {
  set_time_limit(120s)
  window = each((1366, 768), (1920, 1000))
  tab = open_paused(window: window)
  click_square(tab, ford)
  tab.click("Clear")
  for (above, label) in [("Lane", "Cottage"), ("Cottage", "Storefront"), ("Look", "Undo")] {
    rest_on(tab, above)
    click_at(tab, middle(tab.bounding_box(label)))
    if label != "Undo" { expect tab.attribute(label, "aria-pressed") == "true" }
  }

  expect changed_since(tab, Game(:banks)).is_empty()
}

const with_tips = [
  "Pause", "Play", "Hurry", "Next day", "How it works", "Lane", "Cottage", "Storefront", "Clear",
  "Look", "Undo",
]

test "in each layout, the pointer reaches every button through every tip" {
  set_time_limit(180s)
  window = each((1366, 768), (390, 800), (844, 640))
  tab = open_paused(window: window)
  click_square(tab, ford)

  // Redo is the other one, and is disabled.
  expect tab.count(css("[data-tip]")) == with_tips.size + 1
  labels = with_tips.map(label => Text(label)) + Trade.all.map(trade => Text(trade.title))
  boxes = labels.map(label => tab.bounding_box(role(:button, label)))
  var covered = 0
  for owner in with_tips {
    rest_on(tab, role(:button, owner))
    tip = tab.bounding_box(role(:tooltip))
    for i, box in boxes {
      (left, right) = (max(box.x, tip.x), min(box.x + box.width, tip.x + tip.width))
      (top, bottom) = (max(box.y, tip.y), min(box.y + box.height, tip.y + tip.height))
      if right - left < 10.0 or bottom - top < 10.0 { continue }

      // This step fails if anything but the button is at that point.
      rest_on(tab, role(:button, owner))
      (x, y) = ((left + right) / 2.0 - box.x, (top + bottom) / 2.0 - box.y)
      tab.point_at(role(:button, labels[i]), x, y)
      covered += 1
    }
  }

  expect covered > 0
}
