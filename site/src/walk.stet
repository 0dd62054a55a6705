// Where the keeper is in tonight's round, and what the keys do there.
import page
import widgets/shortcuts { Command }
import ./book
import ./parts/move_dialog { ask_where_it_moved }
import ./rules/history { Finding }
import ./today { Stamp }

pub type Step = open | log(Finding) | move | put_off | undo | next | previous

pub const commands: List<Command<Step>> = [
  Command { id: :open, label: "Open the marked site", keys: "o" },
  Command { id: :log(:changed), label: "Log it as changed", keys: "c" },
  Command { id: :log(:same), label: "Log it as the same", keys: "s" },
  Command { id: :move, label: "Log it as moved", keys: "m" },
  Command { id: :log(:failed), label: "Log it as failed", keys: "f" },
  Command { id: :undo, label: "Take that back", keys: "u" },
  Command { id: :put_off, label: "Not tonight", keys: "n" },
  Command { id: :next, label: "Next site", keys: "j" },
  Command { id: :previous, label: "Previous site", keys: "k" },
]

// The site that was last touched. The mark moves on once that has a finding, which a move isn't,
// unless the keeper has turned back to it and has yet to correct the entry.
data Touched { id: Text, stamp: Stamp, holds_mark: Bool }

var touched: Touched? = none

live touched_at = if @touched is some(it) and not it.stamp.has_expired() {
  book.stops.find_where(stop => stop.id == it.id)
} else {
  none
}

// The position of the site that the keys act on. It's none when the round is done.
pub live marked: Int? = if @touched_at is some(position)
    and (@touched?.holds_mark == true or not has_finding(book.stops[position].id)) {
  position
} else {
  first_to_visit(@touched_at else 0) else first_to_visit(0)
}

fn has_finding(id: Str) -> Bool {
  site = book.find(id) else return false
  site.history.on(today.shown).any(visit => visit.is_finding())
}

fn first_to_visit(from: Int) -> Int? {
  from + try book.stops[from..].find_where(stop => not stop.is_done)
}

// Puts the mark on a site, where it stays until a finding is logged.
pub fn turn_to(id: Str) { touch(id, holds_mark: has_finding(id)) }

pub fn move_on_from(id: Str) { touch(id, holds_mark: false) }

// This doesn't draw the new day, or the lines would move between a press and its click.
fn touch(id: Str, holds_mark: Bool) { @touched = Touched { id, stamp: today.stamp(), holds_mark } }

// The mark stays on the site, even if that gives it an earlier finding back.
fn take_back(id: Str) {
  book.take_back(id, :today)
  turn_to(id)
}

// Puts a site off until tomorrow, unless it has been visited.
pub fn not_tonight(id: Str) {
  day = today.at_this_press()
  site = book.find(id) else return
  if site.history.has_visit_on(day) { return }

  // If the day has just turned, the site may not be in the new round.
  position = book.stops.find_where(stop => stop.id == id) else 0

  // An overdue site stays in the round, so it may already be put off until a later day.
  if not site.is_put_off_on(day) { book.put_off(id, day + 1) }
  after = if book.stops.get(position)?.id == id { position + 1 } else { position }
  next = first_to_visit(after) else first_to_visit(0)
  if next is some(found) { turn_to(book.stops[found].id) } else { move_on_from(id) }
}

var listener = shortcuts.Listener()

pub fn press(key: KeyEvent) {
  // A key that's held down mustn't log its way through the whole round. One can get past an open
  // dialog if the focus has left it.
  if key.repeat or page.exists("dialog[open]") { return }
  if @listener.press(key, commands) is some(step) { run(step) }
}

// A key acts on the site that the keeper saw marked, even if the day turns out to have changed.
fn run(step: Step) {
  position = @marked else book.stops.size
  match step {
    :next => _ = turn_to_position(position + 1)
    :previous => _ = turn_to_position(position - 1)
    :undo => if @touched_at is some(last) { take_back(copy book.stops[last].id) }
    :open => if turn_to_position(position) is some(id) { open(id) }
    :move => if turn_to_position(position) is some(id) { ask_where_it_moved(id, :today) }
    :put_off => if turn_to_position(position) is some(id) { not_tonight(id) }
    :log(outcome) => if turn_to_position(position) is some(id) {
      book.log_finding(id, :today, outcome)
      move_on_from(id)
    }
  }

  if book.stops.get(@marked else return) is some(stop) { Window.scroll_into_view("stop-{stop.id}") }
}

// Returns the id of the site that's there, if there is one.
fn turn_to_position(position: Int) -> Text? {
  id = copy (try book.stops.get(position)).id
  turn_to(id)
  id
}

fn open(id: Str) { Window.click_match("#stop-{id} .site-link", 0) }
