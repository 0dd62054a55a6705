// Where the keeper is in tonight's round, and what the keys do there.
import widgets/shortcuts { Command }
import ./book
import ./parts/log_buttons { take_back }
import ./parts/move_dialog { ask_where_it_moved }
import ./rules/history { Outcome, Visit }
import ./today

pub type Step = open | log(Outcome) | move | undo | next | previous

pub const commands: List<Command<Step>> = [
  Command { id: :open, label: "Open the marked site", keys: "o" },
  Command { id: :log(:changed), label: "Log it as changed", keys: "c" },
  Command { id: :log(:same), label: "Log it as the same", keys: "s" },
  Command { id: :move, label: "Log it as moved", keys: "m" },
  Command { id: :log(:failed), label: "Log it as failed", keys: "f" },
  Command { id: :undo, label: "Take that back", keys: "u" },
  Command { id: :next, label: "Next site", keys: "j" },
  Command { id: :previous, label: "Previous site", keys: "k" },
]

// The site that was last touched. The mark moves on once that's done, unless it was put there on
// purpose to correct the entry.
data Touched { id: Text, day: Int, holds_mark: Bool }

var touched: Touched? = none

live touched_at = if @touched is some(it) and it.day == today.day {
  book.stops.find_where(stop => stop.id == it.id)
} else {
  none
}

// The position of the site that the keys act on. It's none when the round is done.
pub live marked: Int? = if @touched?.holds_mark == true and @touched_at is some(position) {
  position
} else {
  first_to_visit(@touched_at else 0) else first_to_visit(0)
}

fn first_to_visit(from: Int) -> Int? {
  from + try book.stops[from..].find_where(stop => not stop.is_done)
}

pub fn touch(id: Str) { @touched = Touched { id, day: today.day, holds_mark: false } }

fn mark(position: Int) {
  stop = book.stops.get(position) else return
  @touched = Touched { id: stop.id, day: today.day, holds_mark: stop.is_done }
}

pub fn run(step: Step) {
  position = @marked else book.stops.size
  match step {
    :next => mark(position + 1)
    :previous => mark(position - 1)
    :undo => if @touched_at is some(last) { take_back(book.stops[last].id, today.day) }
    :open => if touch_marked() is some(id) { open(id) }
    :move => if touch_marked() is some(id) { ask_where_it_moved(id, today.day) }
    :log(outcome) => if touch_marked() is some(id) {
      book.log(id, Visit { day: today.day, outcome })
    }
  }

  if book.stops.get(@marked else return) is some(stop) { Window.scroll_into_view("stop-{stop.id}") }
}

// Returns the id of the marked site, which is about to be acted on.
fn touch_marked() -> Text? {
  id = copy (try book.stops.get(try @marked)).id
  touch(id)
  id
}

fn open(id: Str) { Window.click_match("#stop-{id} .site-link", 0) }
