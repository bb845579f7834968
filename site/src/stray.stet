// Presses that reach the map, but were aimed at something that lay over it.
import browser
import page
import ./sight

// Whether the latest press was on a tip.
pub var is_on_tip = false

// A press hides the tip before the map hears of it, so this listens ahead of them both.
pub fn listen() {
  window.on_pointerdown(event => note_press(event), capture: true)
}

fn note_press(event: browser.PointerEvent) {
  @is_on_tip = page.rect(".tip") is some(tip) and sight.holds(tip, event.client_x, event.client_y)
}
