// The player's hand: the tool that it holds, and what the pointer and the keys do on the map.
import browser
import page
import extra/zoomable { Zoom }
import widgets/toasts
import ./focus
import ./game { Refusal }
import ./grid { Spot }
import ./land { Work }
import ./pinch
import ./place { Place }
import ./session
import ./sight { Sight }
import ./stray

pub table Tool | label: Str   | work: Work?           | tip: Str {
  lane         | "Lane"       | some(Work.lane)       | "Drag to lay a lane. Over water it's a footbridge."
  cottage      | "Cottage"    | some(Work.cottage)    | "A home for one household. Put it beside a lane."
  storefront   | "Storefront" | some(Work.storefront) | "Who moves in is not up to you."
  clear        | "Clear"      | some(Work.clear)      | "Take away a lane, a bridge or a building."
  look         | "Look"       | none                  | "See where a cottage shops, or how a shop is doing."
}

// One press of the pointer, and the drag that follows it. `last` is none while that's out of sight.
data Stroke {
  work: Work,
  pointer: Int,
  last: Place? = none,
  has_built: Bool = false,
  has_complained: Bool = false,
}

// A finger that has landed alone, and may yet turn out to be half of a pinch.
data Landing { event: PointerEvent, place: Place, towns_replaced: Int }

// A finger that moves more than this many pixels of the screen is dragging.
const drag_distance = 10.0

pub var tool = Tool.lane
pub var cursor: Spot? = none

// The keys keep the cursor until the pointer really moves, though the map scrolls under it.
var is_cursor_keyed = false

var stroke: Stroke? = none
var landing: Landing? = none

// Where the map was on the screen when it was last pressed.
var pressed_map: page.Rect? = none

pub fn pick(chosen: Tool) {
  @tool = chosen
  let_go()
}

pub fn press(event: PointerEvent) {
  if event.button != 0 { return }

  // A second finger is a pinch or a slip, and neither should scribble on the town.
  stop_work()
  is_alone = pinch.pointer_count == 0 and not is_second_finger(event)

  // Only the Look tool lets a press through to the frame, which pans and zooms.
  if @tool != :look {
    event.stop_propagation()
    pinch.press(event, is_alone)
  }

  if not is_alone or stray.was_aimed_elsewhere { return }
  seen = Sight.now()
  place = seen.place_at(event.client_x, event.client_y) else return
  @cursor = place.spot
  @is_cursor_keyed = false
  @pressed_map = seen.map
  if event.touch {
    @landing = Landing { event, place, towns_replaced: session.towns_replaced }
  } else {
    begin_stroke(place, event.id, seen)
  }
}

// The map is small on a phone, so one finger of a pinch may well miss it.
pub fn press_anywhere(event: PointerEvent) {
  if is_second_finger(event) { stop_work() }
}

// The browser knows of every finger on the page, wherever it landed.
fn is_second_finger(event: PointerEvent) -> Bool {
  event.touch and browser.event_of(event.handle)?.as<browser.PointerEvent>()?.is_primary == false
}

pub fn move(event: PointerEvent) {
  if @is_cursor_keyed and event.dx == 0.0 and event.dy == 0.0 { return }
  @is_cursor_keyed = false
  begin_if_dragged(event)
  seen = Sight.now()
  @cursor = if pinch.is_under_way {
    none
  } else {
    seen.place_at(event.client_x, event.client_y)?.spot
  }

  var held = @stroke else return
  if held.pointer != event.id { return }

  // A map that has moved has brought other squares under the pointer, which nobody aimed at.
  if seen.map != @pressed_map { return stop_work() }
  for (x, y) in steps_of(event) { drag(edit held, seen.place_at(x, y), seen) }
  @stroke = held
}

// A busy page hears several moves as one, and a straight line past them would cut their corners.
fn steps_of(event: PointerEvent) -> List<(F64, F64)> {
  last = (event.client_x, event.client_y)
  heard = browser.event_of(event.handle)?.as<browser.PointerEvent>() else return [last]
  if not heard.supports("getCoalescedEvents") { return [last] }
  heard.get_coalesced_events().map(step => (step.client_x, step.client_y)) + [last]
}

pub fn begin_if_dragged(event: PointerEvent) {
  from = @landing?.event else return
  moved = (event.client_x - from.client_x).hypot(event.client_y - from.client_y)
  if moved > drag_distance { begin_landed(event.id) }
}

pub fn lift(event: PointerEvent) {
  begin_landed(event.id)
  cancel(event)
}

pub fn cancel(event: PointerEvent) {
  pinch.lift(event)
  if @stroke?.pointer == event.id or @landing?.event.id == event.id { stop_work() }
}

pub fn let_go() {
  stop_work()
  pinch.let_go()
}

fn stop_work() {
  @stroke = none
  @landing = none
}

pub fn leave() {
  if not @is_cursor_keyed { @cursor = none }
}

// A button that's let go in another window is never reported.
task drop_stroke {
  loop {
    await Window.wait_for(["blur"])
    let_go()
  }
}

// A finger doesn't give the map the focus, so the map may have none to lose to a dialog.
task stop_at_dialog {
  run while @landing is not none or pinch.pointer_count > 0

  await Window.wait_for_match(session.open_dialog)
  let_go()
}

// Returns the zoom, panned to keep the cursor in its frame.
pub fn press_key(event: KeyEvent, zoom: Zoom) -> Zoom {
  panned = match event.key {
    "ArrowLeft" => nudge(-1, 0, zoom)
    "ArrowRight" => nudge(1, 0, zoom)
    "ArrowUp" => nudge(0, -1, zoom)
    "ArrowDown" => nudge(0, 1, zoom)
    "Enter" | " " => use_at_cursor(zoom)
    else => return zoom
  }

  event.prevent_default()
  event.stop_propagation()
  panned
}

// The first key only brings the cursor up, in the middle of the map.
fn nudge(right: Int, down: Int, zoom: Zoom) -> Zoom {
  to = if @cursor is some(spot) { grid.shifted(spot, right, down) else spot } else { grid.middle }
  @cursor = to
  @is_cursor_keyed = true
  seen = Sight.now()
  panned = seen.panned_to(zoom, to)
  seen.at(panned).scroll_to(to)
  panned
}

fn use_at_cursor(zoom: Zoom) -> Zoom {
  spot = @cursor else return nudge(0, 0, zoom)
  seen = Sight.now()
  begin_stroke(Place.middle_of(spot), 0, seen.at(zoom))
  @stroke = none
  seen.panned_to(zoom, spot)
}

// Starts on the square where this finger landed.
fn begin_landed(pointer: Int) {
  if @landing?.event.id != pointer { return }
  landed = @landing.take() else return
  if landed.towns_replaced != session.towns_replaced { return }
  begin_stroke(landed.place, pointer, Sight.now())
}

fn begin_stroke(place: Place, pointer: Int, seen: Sight) {
  if not seen.has(place) { return }
  spot = place.spot
  work = @tool.work else return focus.inspect(spot)

  // Nothing can be built on a building, so a press there inspects it.
  if work != :clear and session.land.at(spot).is_building() { focus.inspect(spot) }

  var begun = Stroke { work, pointer }
  drag(edit begun, place, seen)

  // Storefronts go down one at a time, since a slip of the hand could start a price war.
  @stroke = if work == :storefront { none } else { begun }
}

fn drag(edit held: Stroke, to: Place?, seen: Sight) {
  from = replace(edit held.last, to)
  end = to else return
  for place in if from is some(start) { start.way_to(end) } else { [end] } {
    spot = place.spot
    if spot != end.spot and not seen.has(place) { continue }
    if session.game.refusal(held.work, spot) is not some(refusal) {
      session.build(held.work, spot, held.has_built)
      held.has_built = true
    } else if not held.has_complained
        and complaint(held.work, refusal, from is none) is some(text) {
      toasts.show(text, kind: :warning)
      held.has_complained = true
    }
  }
}

// A drag passes over bad ground in silence, and only the square that was pressed is explained.
fn complaint(work: Work, refusal: Refusal, was_pressed: Bool) -> Text? {
  match refusal {
    :no_settlers =>
      "No settlers are waiting. Sustain a new trade to bring more, or clear a cottage to move it."
    :no_timber => "There's no timber for another footbridge. Clear one to use it again."
    :wrong_ground(_) if not was_pressed => none
    :wrong_ground(:woods | :rocks) => "The woods and rocks are here to stay."
    :wrong_ground(_) if work == :clear => none
    :wrong_ground(:water) => "Only a lane can cross the water."
    :wrong_ground(:lane | :bridge) if work != :lane => "Build beside a lane, and not on it."
    :wrong_ground(_) => none
  }
}
