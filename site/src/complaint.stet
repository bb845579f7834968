// What the player is told when work is refused.
import ./game { Refusal }
import ./land { Work }

// A drag passes over bad ground in silence, and only the square that was pressed is explained.
pub fn about(work: Work, refusal: Refusal, was_pressed: Bool) -> Text? {
  match refusal {
    :no_settlers =>
      "No settlers are waiting. Sustain a new trade to bring more, or clear a cottage to move it."
    :no_timber => "There's no timber for another footbridge. Clear one to use it again."
    :wrong_ground(_) if not was_pressed => none
    :wrong_ground(:woods | :rocks) => "The woods and rocks are here to stay."
    :wrong_ground(_) if work == :clear => none
    :wrong_ground(:water) => "Only a lane can cross the water."
    :wrong_ground(:lane | :bridge) if work != :lane => "Build beside a lane, and not on it."
    :wrong_ground(_) => none
  }
}
