// The player's hand: the tool that it holds, and what the pointer and the keys do on the map.
import browser
import page
import extra/zoomable { Zoom }
import widgets/toasts
import ./focus
import ./game { Refusal }
import ./grid { Spot }
import ./land { Work }
import ./pinch
import ./place { Place }
import ./session
import ./sight

pub table Tool | label: Str   | work: Work?           | tip: Str {
  lane         | "Lane"       | some(Work.lane)       | "Drag to lay a lane. Over water it's a footbridge."
  cottage      | "Cottage"    | some(Work.cottage)    | "A home for one household. Put it beside a lane."
  storefront   | "Storefront" | some(Work.storefront) | "Who moves in is not up to you."
  clear        | "Clear"      | some(Work.clear)      | "Take away a lane, a bridge or a building."
  look         | "Look"       | none                  | "See where a cottage shops, or how a shop is doing."
}

// One press of the pointer, and the drag that follows it. `last` is none while that's out of sight.
data Stroke {
  work: Work,
  pointer: Int,
  last: Place? = none,
  has_built: Bool = false,
  has_complained: Bool = false,
}

// A finger that has landed alone, and may yet turn out to be half of a pinch.
data Landing { event: PointerEvent, towns_replaced: Int }

// A finger that moves more than this many pixels of the screen is dragging.
const drag_distance = 10.0

pub var tool = Tool.lane
pub var cursor: Spot? = none
var stroke: Stroke? = none
var landing: Landing? = none

// Where the map was on the screen when it was last pressed.
var pressed_map: page.Rect? = none

pub fn pick(chosen: Tool) {
  @tool = chosen
  let_go()
}

pub fn press(event: PointerEvent) {
  if event.button != 0 { return }

  // A second finger is a pinch or a slip, and neither should scribble on the town.
  stop_work()
  is_alone = pinch.pointer_count == 0 and not is_second_finger(event)

  // Only the Look tool lets a press through to the frame, which pans and zooms.
  if @tool != :look {
    event.stop_propagation()
    pinch.press(event, is_alone)
  }

  if not is_alone { return }
  place = place_under(event) else return
  @cursor = place.spot
  @pressed_map = page.rect(".map")
  if event.touch {
    @landing = Landing { event, towns_replaced: session.towns_replaced }
  } else {
    begin_stroke(place, event.id)
  }
}

// The map is small on a phone, so one finger of a pinch may well miss it.
pub fn press_anywhere(event: PointerEvent) {
  if is_second_finger(event) { stop_work() }
}

// The browser knows of every finger on the page, wherever it landed.
fn is_second_finger(event: PointerEvent) -> Bool {
  event.touch and browser.event_of(event.handle)?.as<browser.PointerEvent>()?.is_primary == false
}

pub fn move(event: PointerEvent, zoom: Zoom) {
  begin_if_dragged(event, zoom)
  @cursor = if pinch.is_under_way { none } else { place_in_sight(event, zoom)?.spot }
  var held = @stroke else return
  if held.pointer != event.id { return }

  // A map that has moved has brought other squares under the pointer, which nobody aimed at.
  if page.rect(".map") != @pressed_map { return stop_work() }
  for step in steps_of(event) { drag(edit held, place_in_sight(step, zoom)) }
  @stroke = held
}

// A busy page hears several moves as one, and a straight line past them would cut their corners.
fn steps_of(event: PointerEvent) -> List<PointerEvent> {
  heard = browser.event_of(event.handle)?.as<browser.PointerEvent>() else return [event]
  if not heard.supports("getCoalescedEvents") { return [event] }
  steps = heard.get_coalesced_events().map(step => PointerEvent {
    ..event,
    x: event.x + (step.client_x - event.client_x),
    y: event.y + (step.client_y - event.client_y),
  })

  steps + [event]
}

pub fn begin_if_dragged(event: PointerEvent, zoom: Zoom) {
  from = @landing?.event else return
  moved = (event.client_x - from.client_x).hypot(event.client_y - from.client_y)
  if moved > drag_distance { begin_landed(event.id, zoom) }
}

// A drag is followed out of the frame, where a zoomed map goes on unseen.
fn place_in_sight(event: PointerEvent, zoom: Zoom) -> Place? {
  is_in_sight = sight.has_point(zoom, event.x / event.width, event.y / event.height)
  if is_in_sight { place_under(event) } else { none }
}

// The event has to be the map's own, which may be any size.
fn place_under(event: PointerEvent) -> Place? {
  Place.at(event.x / event.width * F64(grid.columns), event.y / event.height * F64(grid.rows))
}

pub fn lift(event: PointerEvent, zoom: Zoom) {
  begin_landed(event.id, zoom)
  cancel(event)
}

pub fn cancel(event: PointerEvent) {
  pinch.lift(event)
  if @stroke?.pointer == event.id or @landing?.event.id == event.id { stop_work() }
}

pub fn let_go() {
  stop_work()
  pinch.let_go()
}

fn stop_work() {
  @stroke = none
  @landing = none
}

pub fn leave() { @cursor = none }

// A button that's let go in another window is never reported.
task drop_stroke {
  loop {
    await Window.wait_for(["blur"])
    let_go()
  }
}

// A finger doesn't give the map the focus, so the map may have none to lose to a dialog.
task stop_at_dialog {
  run while @landing is not none or pinch.pointer_count > 0

  await Window.wait_for_match(session.open_dialog)
  let_go()
}

// Returns the zoom, panned to keep the cursor in sight.
pub fn press_key(event: KeyEvent, zoom: Zoom) -> Zoom {
  match event.key {
    "ArrowLeft" => nudge(-1, 0)
    "ArrowRight" => nudge(1, 0)
    "ArrowUp" => nudge(0, -1)
    "ArrowDown" => nudge(0, 1)
    "Enter" | " " => use_at_cursor(zoom)
    else => return zoom
  }

  event.prevent_default()
  event.stop_propagation()
  if @cursor is some(spot) { sight.panned_to(zoom, spot) } else { zoom }
}

// The first key only brings the cursor up, in the middle of the map.
fn nudge(right: Int, down: Int) {
  @cursor = if @cursor is some(spot) {
    grid.shifted(spot, right, down) else spot
  } else {
    grid.middle
  }
}

fn use_at_cursor(zoom: Zoom) {
  spot = @cursor else return nudge(0, 0)
  if not sight.has_middle_of(zoom, spot) { return }
  begin_stroke(Place.middle_of(spot), 0)
  @stroke = none
}

// Starts on the square where this finger landed, if that's still there to be seen.
fn begin_landed(pointer: Int, zoom: Zoom) {
  if @landing?.event.id != pointer { return }
  landed = @landing.take() else return
  if landed.towns_replaced != session.towns_replaced { return }
  if place_in_sight(landed.event, zoom) is some(place) { begin_stroke(place, pointer) }
}

fn begin_stroke(place: Place, pointer: Int) {
  spot = place.spot
  work = @tool.work else return focus.inspect(spot)

  // Nothing can be built on a building, so a press there inspects it.
  if work != :clear and session.land.at(spot).is_building() { focus.inspect(spot) }

  var begun = Stroke { work, pointer }
  drag(edit begun, place)

  // Storefronts go down one at a time, since a slip of the hand could start a price war.
  @stroke = if work == :storefront { none } else { begun }
}

fn drag(edit held: Stroke, to: Place?) {
  from = replace(edit held.last, to)
  end = to else return
  for place in if from is some(start) { start.way_to(end) } else { [end] } {
    spot = place.spot
    if session.game.refusal(held.work, spot) is not some(refusal) {
      session.build(held.work, spot, held.has_built)
      held.has_built = true
    } else if not held.has_complained
        and complaint(held.work, refusal, from is none) is some(text) {
      toasts.show(text, kind: :warning)
      held.has_complained = true
    }
  }
}

// A drag passes over bad ground in silence, and only the square that was pressed is explained.
fn complaint(work: Work, refusal: Refusal, was_pressed: Bool) -> Text? {
  match refusal {
    :no_settlers =>
      "No settlers are waiting. Sustain a new trade to bring more, or clear a cottage to move it."
    :no_timber => "There's no timber for another footbridge. Clear one to use it again."
    :wrong_ground(_) if not was_pressed => none
    :wrong_ground(:woods | :rocks) => "The woods and rocks are here to stay."
    :wrong_ground(_) if work == :clear => none
    :wrong_ground(:water) => "Only a lane can cross the water."
    :wrong_ground(:lane | :bridge) if work != :lane => "Build beside a lane, and not on it."
    :wrong_ground(_) => none
  }
}
