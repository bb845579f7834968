// The player's hand: the tool that it holds, and the one press that may work on the map. This file
// says when that work begins and ends, and stroke.stet does it.
import page { Rect }
import ./cursor
import ./landing { Landing }
import ./pinch
import ./place { Place }
import ./pointer_events
import ./session
import ./sight { Sight }
import ./stray
import ./stroke { Stroke }
import ./tool { Tool }

// A finger waits where it has landed, until it lifts or slides. A mouse or a pen drags at once.
type Phase = landed(Landing) | dragging(Stroke)

// `map` is where the map was on the screen as the pointer came down.
data Press { pointer: Int, map: Rect, phase: Phase }

pub var tool = Tool.lane
var held: Press? = none

pub fn pick(chosen: Tool) {
  @tool = chosen
  forget_all_pointers()
}

// How work begins

pub fn press(event: PointerEvent) {
  if event.button != 0 { return }

  // A second finger is a pinch or a slip, and neither should scribble on the town.
  end_press()
  is_alone = pinch.pointer_count == 0 and not pointer_events.is_second_finger(event)

  // Only the Look tool lets a press through to the frame, which pans and zooms.
  if @tool != :look {
    event.stop_propagation()
    pinch.press(event, is_alone)
  }

  if not is_alone or stray.was_aimed_elsewhere { return }
  seen = Sight.now()
  place = seen.place_at(event.client_x, event.client_y) else return
  cursor.follow_pointer(place.spot)
  phase: Phase = if event.touch {
    :landed(Landing(event, place))
  } else {
    :dragging(Stroke.begin(@tool, place, seen) else return)
  }

  @held = Press { pointer: event.id, map: seen.map, phase }
}

pub fn begin_if_dragged(event: PointerEvent) {
  if @held?.phase is some(:landed(finger)) and finger.is_dragged_by(event) {
    begin_if_landed(event.id)
  }
}

// Starts on the square where this finger landed.
fn begin_if_landed(pointer: Int) {
  pressed = copy @held else return
  :landed(finger) = pressed.phase else return
  if pressed.pointer != pointer { return }

  end_press()
  if not session.is_showing(finger.town_number) { return }
  begun = Stroke.begin(@tool, finger.place, Sight.now()) else return
  @held = Press { ..pressed, phase: :dragging(begun) }
}

pub fn move(event: PointerEvent) {
  if cursor.is_keyed and event.dx == 0.0 and event.dy == 0.0 { return }
  begin_if_dragged(event)
  seen = Sight.now()
  pointed = if pinch.is_under_way { none } else { seen.place_at(event.client_x, event.client_y) }
  cursor.follow_pointer(pointed?.spot)

  var pressed = @held else return
  if pressed.pointer == event.id and edit pressed.phase is :dragging(drag) {
    // A map that has moved has brought other squares under the pointer, which nobody aimed at.
    if seen.map != pressed.map { return end_press() }
    for (x, y) in pointer_events.steps_of(event) { drag.drag_to(seen.place_at(x, y), seen) }
    @held = pressed
  }
}

// This is Enter's work. It has no pointer, so no drag follows.
pub fn use_once(place: Place, seen: Sight) {
  if @held?.phase is some(:dragging(_)) { end_press() }
  _ = Stroke.begin(@tool, place, seen)
}

// How work ends. What was built stays, and these are all the causes:
// - The pointer lifts (`lift`), or the browser takes it away (`forget_pointer`).
// - Another pointer comes down on the map (`press`), or a second finger off it (`press_anywhere`).
// - During a drag, the map moves on the screen (`move`) or Enter is pressed (`use_once`).
// - The player picks a tool (`pick`), or uses Undo, Redo or any shortcut (`commands.run`).
// - The map loses the focus (views/map), the window does (`watch_window`), or a dialog opens
//   (`watch_dialogs`).
// - Another town takes this one's place on the screen. A Landing or a Stroke keeps its town's
//   number, and builds in no other.

// The pointer is still down, and may be part of a pinch, but does no more work.
fn end_press() { @held = none }

// This pointer is no longer down.
pub fn forget_pointer(event: PointerEvent) {
  pinch.forget_pointer(event)
  if @held?.pointer == event.id { end_press() }
}

// None counts as down any longer, since the page may never hear them lift.
pub fn forget_all_pointers() {
  pinch.forget_all_pointers()
  end_press()
}

// A finger that has only landed does its work now.
pub fn lift(event: PointerEvent) {
  begin_if_landed(event.id)
  forget_pointer(event)
}

// The map is small on a phone, so one finger of a pinch may well miss it.
pub fn press_anywhere(event: PointerEvent) {
  if pointer_events.is_second_finger(event) { end_press() }
}

// A button that's let go in another window is never reported.
task watch_window {
  loop {
    await Window.wait_for(["blur"])
    forget_all_pointers()
  }
}

// A finger doesn't give the map the focus, so the map may have none to lose to a dialog.
task watch_dialogs {
  run while @held?.phase is some(:landed(_)) or pinch.pointer_count > 0

  await Window.wait_for_match(session.open_dialog)
  forget_all_pointers()
}
