// The work of one use of a tool: on the square that's pressed, and on those that a drag crosses.
import widgets/toasts
import ./complaint
import ./focus
import ./grid { Spot }
import ./land { Work }
import ./place { Place }
import ./session
import ./sight { Sight }
import ./tool { Tool }

// `last` is none while the pointer is out of sight. `town_number` says which town the stroke has
// built in, and is none until it has.
pub type Stroke {
  work: Work,
  last: Place? = none,
  town_number: Int? = none,
  has_complained: Bool = false,
}

// Uses the tool there, and returns the stroke if a drag may go on with it.
pub fn Stroke.begin(chosen: Tool, place: Place, seen: Sight) -> Stroke? {
  if not seen.has(place) { return none }
  work = chosen.work else {
    focus.inspect(place.spot)
    return none
  }

  // Nothing can be built on a building, so a press there inspects it.
  if work != :clear and session.land.at(place.spot).is_building() { focus.inspect(place.spot) }

  var begun = Stroke { work }
  begun.drag_to(place, seen)

  // Storefronts go down one at a time, since a slip of the hand could start a price war.
  if work == :storefront { none } else { begun }
}

pub fn Stroke.drag_to(edit self, to: Place?, seen: Sight) {
  from = replace(edit @last, to)
  end = to else return
  for place in if from is some(start) { start.way_to(end) } else { [end] } {
    if place.spot != end.spot and not seen.has(place) { continue }
    if session.game.refusal(@work, place.spot) is not some(refusal) {
      @build(place.spot)
    } else if not @has_complained and complaint.about(@work, refusal, from is none) is some(text) {
      toasts.show(text, kind: :warning)
      @has_complained = true
    }
  }
}

fn Stroke.build(edit self, spot: Spot) {
  if @town_number is some(number) and not session.is_showing(number) { return }
  continues = @town_number is not none

  // This comes first, since saving the work may bring another tab's town to the screen.
  @town_number = session.town_number
  session.build(@work, spot, continues)
}
