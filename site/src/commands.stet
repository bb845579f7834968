// The keyboard's shortcuts.
import widgets/shortcuts { Command }
import ./hand
import ./session
import ./tool { Tool }

pub type Order = pick(Tool) | play_or_pause | next_day | undo | redo

pub const all: List<Command<Order>> = [
  Command { id: :pick(:lane), label: "Lane", keys: "l" },
  Command { id: :pick(:cottage), label: "Cottage", keys: "c" },
  Command { id: :pick(:storefront), label: "Storefront", keys: "s" },
  Command { id: :pick(:clear), label: "Clear", keys: "x" },
  Command { id: :pick(:look), label: "Look", keys: "v" },
  Command { id: :play_or_pause, label: "Play or pause", keys: "p" },
  Command { id: :next_day, label: "Next day", keys: "n" },
  Command { id: :undo, label: "Undo", keys: "mod+z" },
  Command { id: :redo, label: "Redo", keys: "mod+shift+z" },
]

var listener = shortcuts.Listener()

pub fn press_key(event: KeyEvent) {
  if @listener.press(event, all) is some(order) { run(order) }
}

pub fn run(order: Order) {
  // A drag that went on after an undo would build with nothing in the history to take it back.
  hand.forget_all_pointers()
  match order {
    :pick(tool) => hand.pick(tool)
    :play_or_pause => session.set_pace(if session.pace == :paused { :steady } else { :paused })
    :next_day => session.step()
    :undo => session.go_back()
    :redo => session.go_forward()
  }
}
