// The player's hand: the tool that it holds, and what the pointer does on the map.
import page
import widgets/toasts
import ./complaint
import ./cursor
import ./focus
import ./land { Work }
import ./pinch
import ./place { Place }
import ./pointer_events
import ./session
import ./sight { Sight }
import ./stray
import ./tool { Tool }

// One press of the pointer, and the drag that follows it. `last` is none while that's out of sight.
data Stroke {
  work: Work,
  pointer: Int,
  last: Place? = none,
  has_built: Bool = false,
  has_complained: Bool = false,
}

// A finger that has landed alone, and may yet turn out to be half of a pinch.
data Landing { event: PointerEvent, place: Place, towns_replaced: Int }

// A finger that moves more than this many pixels of the screen is dragging.
const drag_distance = 10.0

pub var tool = Tool.lane

var stroke: Stroke? = none
var landing: Landing? = none

// Where the map was on the screen when it was last pressed.
var pressed_map: page.Rect? = none

pub fn pick(chosen: Tool) {
  @tool = chosen
  let_go()
}

pub fn press(event: PointerEvent) {
  if event.button != 0 { return }

  // A second finger is a pinch or a slip, and neither should scribble on the town.
  stop_work()
  is_alone = pinch.pointer_count == 0 and not pointer_events.is_second_finger(event)

  // Only the Look tool lets a press through to the frame, which pans and zooms.
  if @tool != :look {
    event.stop_propagation()
    pinch.press(event, is_alone)
  }

  if not is_alone or stray.was_aimed_elsewhere { return }
  seen = Sight.now()
  place = seen.place_at(event.client_x, event.client_y) else return
  cursor.follow_pointer(place.spot)
  @pressed_map = seen.map
  if event.touch {
    @landing = Landing { event, place, towns_replaced: session.towns_replaced }
  } else {
    begin_stroke(place, event.id, seen)
  }
}

// The map is small on a phone, so one finger of a pinch may well miss it.
pub fn press_anywhere(event: PointerEvent) {
  if pointer_events.is_second_finger(event) { stop_work() }
}

pub fn move(event: PointerEvent) {
  if cursor.is_keyed and event.dx == 0.0 and event.dy == 0.0 { return }
  begin_if_dragged(event)
  seen = Sight.now()
  pointed = if pinch.is_under_way { none } else { seen.place_at(event.client_x, event.client_y) }
  cursor.follow_pointer(pointed?.spot)
  var held = @stroke else return
  if held.pointer != event.id { return }

  // A map that has moved has brought other squares under the pointer, which nobody aimed at.
  if seen.map != @pressed_map { return stop_work() }
  for (x, y) in pointer_events.steps_of(event) { drag(edit held, seen.place_at(x, y), seen) }
  @stroke = held
}

pub fn begin_if_dragged(event: PointerEvent) {
  from = @landing?.event else return
  moved = (event.client_x - from.client_x).hypot(event.client_y - from.client_y)
  if moved > drag_distance { begin_landed(event.id) }
}

pub fn lift(event: PointerEvent) {
  begin_landed(event.id)
  cancel(event)
}

pub fn cancel(event: PointerEvent) {
  pinch.lift(event)
  if @stroke?.pointer == event.id or @landing?.event.id == event.id { stop_work() }
}

pub fn let_go() {
  stop_work()
  pinch.let_go()
}

fn stop_work() {
  @stroke = none
  @landing = none
}

// A button that's let go in another window is never reported.
task drop_stroke {
  loop {
    await Window.wait_for(["blur"])
    let_go()
  }
}

// A finger doesn't give the map the focus, so the map may have none to lose to a dialog.
task stop_at_dialog {
  run while @landing is not none or pinch.pointer_count > 0

  await Window.wait_for_match(session.open_dialog)
  let_go()
}

pub fn use_once(place: Place, seen: Sight) {
  begin_stroke(place, 0, seen)
  @stroke = none
}

// Starts on the square where this finger landed.
fn begin_landed(pointer: Int) {
  if @landing?.event.id != pointer { return }
  landed = @landing.take() else return
  if landed.towns_replaced != session.towns_replaced { return }
  begin_stroke(landed.place, pointer, Sight.now())
}

fn begin_stroke(place: Place, pointer: Int, seen: Sight) {
  if not seen.has(place) { return }
  spot = place.spot
  work = @tool.work else return focus.inspect(spot)

  // Nothing can be built on a building, so a press there inspects it.
  if work != :clear and session.land.at(spot).is_building() { focus.inspect(spot) }

  var begun = Stroke { work, pointer }
  drag(edit begun, place, seen)

  // Storefronts go down one at a time, since a slip of the hand could start a price war.
  @stroke = if work == :storefront { none } else { begun }
}

fn drag(edit held: Stroke, to: Place?, seen: Sight) {
  from = replace(edit held.last, to)
  end = to else return
  for place in if from is some(start) { start.way_to(end) } else { [end] } {
    spot = place.spot
    if spot != end.spot and not seen.has(place) { continue }
    if session.game.refusal(held.work, spot) is not some(refusal) {
      session.build(held.work, spot, held.has_built)
      held.has_built = true
    } else if not held.has_complained
        and complaint.about(held.work, refusal, from is none) is some(text) {
      toasts.show(text, kind: :warning)
      held.has_complained = true
    }
  }
}
