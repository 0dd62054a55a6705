// The round's keys. Each finds its site by the mark, and then does what the button does.
import page
import widgets/shortcuts { Command }
import ./book
import ./mark
import ./presses
import ./rules/history { Finding }

pub type Step = open | log(Finding) | move | put_off | undo | next | previous

pub const commands: List<Command<Step>> = [
  Command { id: :open, label: "Open the marked site", keys: "o" },
  Command { id: :log(:changed), label: "Log it as changed", keys: "c" },
  Command { id: :log(:same), label: "Log it as the same", keys: "s" },
  Command { id: :move, label: "Log it as moved", keys: "m" },
  Command { id: :log(:failed), label: "Log it as failed", keys: "f" },
  Command { id: :undo, label: "Take that back", keys: "u" },
  Command { id: :put_off, label: "Not tonight", keys: "n" },
  Command { id: :next, label: "Next site", keys: "j" },
  Command { id: :previous, label: "Previous site", keys: "k" },
]

var listener = shortcuts.Listener()

pub fn hear(key: KeyEvent) {
  // A key that's held down mustn't log its way through the whole round. One can get past an open
  // dialog if the focus has left it.
  if key.repeat or page.exists("dialog[open]") { return }
  step = @listener.press(key, commands) else return
  if site_for(step) is some(id) { run(step, id) }
  if book.stops.get(mark.position else return) is some(stop) {
    Window.scroll_into_view("stop-{stop.id}")
  }
}

// This goes by the round as the keeper saw it, even if the day turns out to have changed.
fn site_for(step: Step) -> Text? {
  marked = mark.position else book.stops.size
  position = match step {
    :next => marked + 1
    :previous => marked - 1
    :undo => try mark.last_touched
    :open | :log(_) | :move | :put_off => marked
  }

  (try book.stops.get(position)).id
}

fn run(step: Step, id: Str) {
  presses.pick(id)
  match step {
    :next | :previous => {}
    :open => Window.click_match("#stop-{id} .site-link", 0)
    :log(outcome) => presses.log_finding(id, :tonight, outcome)
    :move => presses.begin_move(id, :tonight)
    :undo => presses.undo(id, :tonight)
    :put_off => presses.not_tonight(id)
  }
}
