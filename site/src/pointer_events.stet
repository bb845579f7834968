// What the browser knows of a pointer's event, and Stet's PointerEvent leaves out.
import browser

// The browser knows of every finger on the page, wherever it landed.
pub fn is_second_finger(event: PointerEvent) -> Bool {
  event.touch and browser.event_of(event.handle)?.as<browser.PointerEvent>()?.is_primary == false
}

// A busy page hears several moves as one, and a straight line past them would cut their corners.
pub fn steps_of(event: PointerEvent) -> List<(F64, F64)> {
  last = (event.client_x, event.client_y)
  heard = browser.event_of(event.handle)?.as<browser.PointerEvent>() else return [last]
  if not heard.supports("getCoalescedEvents") { return [last] }
  heard.get_coalesced_events().map(step => (step.client_x, step.client_y)) + [last]
}
