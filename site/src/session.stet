// The game that's on the screen, and its clock.
import ./game { Game }
import ./grid { Spot }
import ./land { Work }

pub table Pace | label: Str | day_length: Duration {
  paused       | "Pause"    | 0s
  steady       | "Play"     | 1200ms
  brisk        | "Hurry"    | 300ms
}

pub var game = Game(:banks)
pub var pace = Pace.steady

pub live town = @game.town
pub live land = @town.land

task pass_time {
  run while @pace != :paused
  restart on @pace

  loop {
    await sleep(@pace.day_length)
    @game.advance()
  }
}

pub fn set_pace(chosen: Pace) { @pace = chosen }

// Stops the clock too, so that there's time to see what the day brought.
pub fn step() {
  @pace = :paused
  @game.advance()
}

pub fn build(work: Work, spot: Spot) { @game.build(work, spot) }
