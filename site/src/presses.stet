// What each press on a site does to the book and to the mark, whether it's a key or a button.
// parts/double_clicks.stet says which second clicks are dropped before they get here.
import ./book
import ./mark
import ./rules/history { Finding }
import ./today { When }

// Where the press was made. Only a site's own page can log for an earlier day.
pub type Place = tonight | own_page(When)

pub fn Place.when(self) -> When {
  if self is :own_page(chosen) { chosen } else { :today }
}

type Entry = finding | move | undo
type MarkGoes = to_the_next | to_this_site | nowhere

// After a move the mark waits for the finding that may follow. After Undo it waits too, even if the
// site has an earlier finding back.
table mark_goes(entry: Entry, place: Place) -> MarkGoes {
  :finding | :tonight                      => :to_the_next
  :undo    | :tonight                      => :to_this_site
  :move    | :tonight or :own_page(:today) => :to_this_site
  _        | _                             => :nowhere
}

fn place_mark(entry: Entry, id: Str, place: Place) {
  match mark_goes(entry, place) {
    :to_the_next => mark.move_on_from(id)
    :to_this_site => mark.turn_to(id)
    :nowhere => {}
  }
}

// A click on a site's line, link or house, or any key that acts on it or leads to it.
pub fn pick(id: Str) { mark.turn_to(id) }

pub fn log_finding(id: Str, place: Place, outcome: Finding) {
  book.log_finding(id, place.when(), outcome)
  place_mark(:finding, id, place)
}

pub fn undo(id: Str, place: Place) {
  book.take_back(id, place.when())
  place_mark(:undo, id, place)
}

// A move takes two presses, Moved and then "Log the move", and the day may turn between them.
// parts/move_dialog.stet is open for as long as one is pending.
pub data PendingMove { id: Text, place: Place }

pub var pending_move: PendingMove? = none

pub fn begin_move(id: Str, place: Place) {
  @pending_move = PendingMove { id, place }
  place_mark(:move, id, place)
}

// If the address is refused, this fails, and the move is still pending.
pub fn finish_move(typed: Str) {
  PendingMove { id, place } = copy (@pending_move else return)
  book.log_move(id, place.when(), typed)
  @pending_move = none
  place_mark(:move, id, place)
}

pub fn cancel_move() { @pending_move = none }

// Puts a site off until tomorrow, unless it has been visited, and the mark goes on to the next.
pub fn not_tonight(id: Str) {
  day = today.at_this_press()
  site = book.find(id) else return
  if site.history.has_visit_on(day) { return }

  // If the day has just turned, the site may not be in the new round.
  was_at = mark.position_of(id) else 0

  // An overdue site stays in the round, so it may already be put off until a later day.
  if not site.is_put_off_on(day) { book.put_off(id, day + 1) }
  mark.skip(id, was_at)
}
