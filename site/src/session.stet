// The game that's on the screen, with its clock and its history. Every change is saved at once.
import json
import page
import storage
import extra/undo
import widgets/toasts
import ./game { Game }
import ./grid { Spot }
import ./land { Work }
import ./shelf { Shelf }
import ./valley { Valley }
import ./walks { Walks }

pub table Pace | label: Str | day_length: Duration {
  paused       | "Pause"    | 0s
  steady       | "Play"     | 1200ms
  brisk        | "Hurry"    | 300ms
}

const shelf_key = "towns"

// This selector finds any dialog, including those that the widgets open.
pub const open_dialog = "dialog[open]"

live shelf =
  storage.slot(shelf_key, Shelf(), from_text: Shelf.read, on.outside_change: follow_other_tab())

// Whether the player's last choice of pace, in any tab, was Pause or Next day. It's kept off the
// shelf, since a change to that ends the other tabs' Undo.
live chose_pause = storage.slot("paused", false, on.outside_change: follow_pause())

pub var game = @shelf.value.latest()
pub var pace = starting_pace()
pub var is_celebrating = false

// This goes up whenever another town takes the place of the one on the screen, as each save by
// another tab does.
pub var town_number = 0
var is_save_damaged = finds_damage()
var history = undo.History<Game>.new(max_steps: 200)

pub live can_undo = @history.can_undo()
pub live can_redo = @history.can_redo()
pub live town = @game.town
pub live land = @town.land
pub live walks = Walks(@land)

// What's on the screen is what a reload would bring back.
tested claim @game == @shelf.value.latest()

// No clock runs while the player has the town paused.
tested claim @pace == :paused or not @chose_pause.value

// Whether the town that had this number is still the one on the screen.
pub fn is_showing(number: Int) -> Bool { number == @town_number }

fn starting_pace() -> Pace {
  if @chose_pause.value { :paused } else { :steady }
}

// Play in another tab doesn't start this one, since only one runs the clock.
fn follow_pause() {
  if @chose_pause.value { @pace = :paused }
}

// A tab that's frozen or busy may not have heard of another's save. Then it saves nothing, follows
// that tab instead, and returns false.
fn save() -> ignorable Bool {
  (latest, last_seen) = (copy @game, copy @shelf.value)
  @shelf.change(it => {
    is_up_to_date = it == last_seen
    if is_up_to_date { it.put(latest) }
    is_up_to_date
  })
}

// Only one tab runs the clock, and Undo here mustn't erase what was built there.
fn follow_other_tab() {
  @game = @shelf.value.latest()
  @town_number += 1
  @pace = :paused
  @is_celebrating = false
  @is_save_damaged = finds_damage()
  @history.clear()
}

fn finds_damage() -> Bool {
  Storage.get(:local, shelf_key) is some(text) and json.try_decode<Shelf>(text) is none
}

// A newer version of the page may be able to read it, so the clock mustn't save over it.
task warn_of_damage {
  run while @is_save_damaged

  @pace = :paused
  toasts.show(
    "A saved town couldn't be read. If you play on, its valley starts over.",
    kind: :error,
    duration: 0s,
  )
}

task pass_time {
  run while @pace != :paused
  restart on @pace

  loop {
    await sleep(@pace.day_length)

    // A hidden tab gets no frames, so the town waits for its player.
    _ = await Window.next_frame()

    // The day starts afresh once the dialog has gone.
    if page.exists(open_dialog) {
      await Window.wait_for_match(open_dialog)
      continue
    }

    // A tab that was frozen hasn't heard of a pause in another.
    @chose_pause.read_again()
    if not @chose_pause.value { advance() }
  }
}

fn advance() {
  before = copy @game.progress
  @game.advance()
  if not save() { return }

  if before.chartered_on is none and @game.progress.chartered_on is not none {
    @is_celebrating = true
    @pace = :paused
  } else if @game.progress.cottage_limit() > before.cottage_limit() {
    for story in @game.gazette.stories {
      if story.day == @town.day and story.topic == :sustained {
        toasts.show(story.text, kind: :success)
      }
    }
  }
}

pub fn end_celebration() {
  @is_celebrating = false
  @pace = starting_pace()
}

// This is for the player's own choice. A pause that the page makes by itself isn't saved.
pub fn set_pace(chosen: Pace) {
  @pace = chosen
  @chose_pause.set(chosen == :paused)
}

// Stops the clock too, so that there's time to see what the day brought.
pub fn step() {
  set_pace(:paused)
  advance()
}

// Work that `continues` a drag is undone together with the rest of that drag.
pub fn build(work: Work, spot: Spot, continues: Bool) {
  // Work passes no time, so no shop opens and no price moves. Game.new gives `game` its first
  // value.
  claim never uses Game.advance except [Game.new]

  if not continues { @history.record(@game) }
  @game.build(work, spot)
  save()
}

// This turns back the calendar too, so it also undoes whatever the work led to.
pub fn go_back() {
  if @history.undo(edit @game) { save() }
}

pub fn go_forward() {
  if @history.redo(edit @game) { save() }
}

pub fn game_in(valley: Valley) -> Game { @shelf.value.game_in(valley) }

pub fn visit(valley: Valley) {
  if valley != @game.valley { switch_to(game_in(valley)) }
}

pub fn start_over() { switch_to(Game(@game.valley)) }

fn switch_to(other: Game) {
  @game = other
  @town_number += 1
  @history.clear()
  save()
}
