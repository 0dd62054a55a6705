// Where the keeper is in tonight's round. presses.stet says what each press does to the mark.
import ./book
import ./today { Stamp }

// The site that was last touched. The mark moves on once that has a finding, which a move isn't,
// unless the keeper has turned back to it and has yet to correct the entry.
data Touched { id: Text, stamp: Stamp, holds_mark: Bool }

var touched: Touched? = none

// That site's position, if it was touched today and is still in the round.
pub live last_touched = if @touched is some(it) and not it.stamp.has_expired() {
  position_of(it.id)
} else {
  none
}

// The position of the site that has the mark. It's none when the round is done.
pub live position: Int? = if @last_touched is some(at)
    and (@touched?.holds_mark == true or not has_finding(book.stops[at].id)) {
  at
} else {
  next_to_visit(@last_touched else 0)
}

// Puts the mark on a site, where it stays until a finding is logged.
pub fn turn_to(id: Str) { touch(id, holds_mark: has_finding(id)) }

pub fn move_on_from(id: Str) { touch(id, holds_mark: false) }

// Goes on from a site that has no finding, and may have just left the round from `was_at`.
pub fn skip(id: Str, was_at: Int) {
  after = if book.stops.get(was_at)?.id == id { was_at + 1 } else { was_at }
  if next_to_visit(after) is some(next) { turn_to(book.stops[next].id) } else { move_on_from(id) }
}

pub fn position_of(id: Str) -> Int? { book.stops.find_where(stop => stop.id == id) }

// This doesn't draw a new day, or the lines would move between a press and its click.
fn touch(id: Str, holds_mark: Bool) { @touched = Touched { id, stamp: today.stamp(), holds_mark } }

fn has_finding(id: Str) -> Bool {
  site = book.find(id) else return false
  site.history.on(today.shown).any(visit => visit.is_finding())
}

// After the last line, it starts again from the first.
fn next_to_visit(from: Int) -> Int? { first_to_visit(from) else first_to_visit(0) }

fn first_to_visit(from: Int) -> Int? {
  from + try book.stops[from..].find_where(stop => not stop.is_done)
}
