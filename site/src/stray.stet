// Presses that reach the map, but were aimed at a tip or a dialog that lay over it.
import browser
import page
import ./session
import ./sight

// A press this soon after a click in a dialog, and within this many pixels, is part of that click.
const double_click_time = 500ms
const double_click_distance = 30.0

type Aim = tip | dialog | below

// What the latest press was aimed at, and where a click in a dialog has just ended.
var latest = Aim.below
var dialog_click: (F64, F64)? = none

pub live was_aimed_elsewhere = @latest != :below

// A press hides a tip or closes a dialog before the map hears of it, so this listens ahead of both.
pub fn listen() {
  window.on_pointerdown(event => @latest = aim_of(event), capture: true)
  window.on_pointerup(
    event => if @latest == :dialog { remember(event.client_x, event.client_y) },
    capture: true,
  )
}

fn aim_of(event: browser.PointerEvent) -> Aim {
  if page.exists(session.open_dialog) { return :dialog }
  if @dialog_click is some((x, y))
      and (event.client_x - x).hypot(event.client_y - y) <= double_click_distance {
    return :dialog
  }

  is_on_tip = page.rect(".tip") is some(tip) and sight.holds(tip, event.client_x, event.client_y)
  if is_on_tip { :tip } else { :below }
}

action remember(x: F64, y: F64) {
  restart if running

  @dialog_click = (x, y)
  await sleep(double_click_time)
  @dialog_click = none
}
