// The game that's on the screen, with its clock and its history.
import extra/undo
import ./game { Game }
import ./grid { Spot }
import ./land { Work }
import ./walks { Walks }

pub table Pace | label: Str | day_length: Duration {
  paused       | "Pause"    | 0s
  steady       | "Play"     | 1200ms
  brisk        | "Hurry"    | 300ms
}

pub var game = Game(:banks)
pub var pace = Pace.steady
var history = undo.History<Game>.new(max_steps: 200)

pub live can_undo = @history.can_undo()
pub live can_redo = @history.can_redo()
pub live town = @game.town
pub live land = @town.land
pub live walks = Walks(@land)

task pass_time {
  run while @pace != :paused
  restart on @pace

  loop {
    await sleep(@pace.day_length)
    @game.advance()
  }
}

pub fn set_pace(chosen: Pace) { @pace = chosen }

// Stops the clock too, so that there's time to see what the day brought.
pub fn step() {
  @pace = :paused
  @game.advance()
}

// Work that `continues` a drag is undone together with the rest of that drag.
pub fn build(work: Work, spot: Spot, continues: Bool) {
  if not continues { @history.record(@game) }
  @game.build(work, spot)
}

// This turns back the calendar too, so it also undoes whatever the work led to.
pub fn go_back() { @history.undo(edit @game) }

pub fn go_forward() { @history.redo(edit @game) }
