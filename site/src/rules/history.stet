// One site's visits, oldest first.
import json { Json }
import time
import ./address { Address }

part specs/history, lemmas/history

pub type Day = time.DayNumber

// `last_read` is the day that the keeper gave when he added the site. It's kept among the visits,
// but he didn't log it, and it says nothing of the days before.
pub type Outcome = changed | same | moved(to: Address) | failed | last_read
pub type Finding = Outcome where it is (:changed | :same | :failed)
pub data Visit { day: Day, outcome: Outcome }
pub Visit is Json

pub fn Outcome.word(self) -> Literal {
  match self {
    :changed => "changed"
    :same => "same"
    :moved(_) => "moved"
    :failed => "failed"
    :last_read => "last read"
  }
}

// A look is an entry for which the site was seen. Only looks say anything about its pages, since a
// move is only word of a new address.
pub fn Visit.is_look(self) -> Bool { @outcome is (:changed | :same | :last_read) }

pub fn Visit.is_move(self) -> Bool {
  claim result == (@outcome is not (:changed | :same | :failed | :last_read))

  @outcome is :moved(_)
}

pub fn Visit.is_finding(self) -> Bool {
  claim result == (@outcome is not (:moved(_) | :last_read))

  @outcome is (:changed | :same | :failed)
}

pub fn Visit.was_logged_on(self, day: Int) -> Bool { @day == day and @outcome != :last_read }

// Logging a day again corrects what was found that day. The other entries are news of another
// kind, so they neither correct one nor are corrected.
pub fn Visit.corrects(self, earlier: Visit) -> Bool {
  @day == earlier.day and @is_finding() and earlier.is_finding()
}

pub type History { pub readonly visits: List<Visit> = [] }
  claim every i in 1..@visits.size { @visits[i - 1].day <= @visits[i].day }
  claim @visits.sorted((a, b) => a.day < b.day)

  // This isn't claimed of every History, since one that was restored before backups were checked
  // for it would become unreadable.
  claim every method {
    if (old self).has_one_finding_a_day() { @has_one_finding_a_day() }
  }

pub History is Json

pub fn History.new() -> History { History {} }

// Enters a visit in its place by date, after any others from that day.
pub fn History.log(edit self, visit: Visit) {
  claim @visits.has(visit)
  claim @visits == in_its_place(visit, (old @visits).filter(other => not visit.corrects(other)))

  // A move keeps the whole history.
  claim if visit.is_move() { is_permutation(@visits, old @visits + [visit]) }
  claim if visit.is_move() and (old @visits).all(other => other.day <= visit.day) {
    @visits == old @visits + [visit]
  }

  // Nothing that's logged ever erases a move, the day last read, or an entry for another day.
  claim every other in old @visits {
    if other.outcome is (:moved(_) | :last_read) or other.day != visit.day { @visits.has(other) }
  }

  // A move becomes the latest, unless there's one for a later day. Nothing else affects the moves.
  claim if visit.outcome is :moved(to) {
    (old @visits).any(other => other.is_move() and other.day > visit.day) or @moves().last() == to
  } else {
    @moves() == (old self).moves()
  }

  // Nothing is made up, and what was corrected is gone.
  claim every other in @visits {
    other == visit or ((old @visits).has(other) and not visit.corrects(other))
  }

  // A move leaves the looks as they were. So does a failure, unless it corrects what was seen.
  spec was_seen =
    (old @visits).any(other => other.day == visit.day and other.outcome is (:changed | :same))
  claim if visit.is_move() or (visit.outcome == :failed and not was_seen) {
    identical(@looks(), (old self).looks())
  }

  @drop_corrected_by(visit)
  position = @visits.find_where(other => other.day > visit.day) else @visits.size
  proof looks_around(@visits, position, visit)
  proof moves_around(@visits, position, visit)
  @visits.insert(position, visit)
}

fn History.drop_corrected_by(edit self, visit: Visit) {
  claim identical(@visits, (old @visits).filter(other => not visit.corrects(other)))
  claim if not (old @visits).any(other => visit.corrects(other)) { identical(@visits, old @visits) }
  claim @moves() == (old self).moves()
  claim if not (old @visits).any(other => visit.corrects(other) and other.is_look()) {
    identical(@looks(), (old self).looks())
  }

  proof corrections_spare_moves(@visits, visit)
  proof corrections_spare_looks(@visits, visit)
  @visits.retain(other => not visit.corrects(other))
}

// Takes out an entry that was made by mistake. It goes by its position, since a day's moves can be
// alike, and it's left alone if another entry has taken that position meanwhile.
pub fn History.strike_out(edit self, position: Int, visit: Visit) {
  claim if (old @visits).get(position) == visit {
    @visits == (old @visits)[..position] + (old @visits)[position + 1..]
  } else {
    identical(self, old self)
  }

  claim every other in old @visits { other == visit or @visits.has(other) }

  if @visits.get(position) == visit { _ = @visits.remove(position) }
}

pub data DayTaken {}

pub fn DayTaken.explain(self) -> Literal {
  "That day has another finding now, so nothing was changed."
}

// Undoes a strike. The order within a day says which move is the latest, so the entry goes back
// just where it was. If later changes have taken that place from it, it's logged anew.
pub fn History.put_back(edit self, position: Int, visit: Visit) {
  claim fails == (old @visits).any(other => visit.corrects(other))
  claim if fails { identical(self, old self) } else { @visits.has(visit) }
  claim every other in old @visits { @visits.has(other) }
  claim if succeeds and (old self).has_place_for(position, visit) {
    @visits == (old @visits)[..position] + [visit] + (old @visits)[position..]
  }

  claim every other in @visits { other == visit or (old @visits).has(other) }

  if @visits.any(other => visit.corrects(other)) { fail DayTaken {} }
  if @has_place_for(position, visit) { @visits.insert(position, visit) } else { @log(visit) }
}

fn History.has_place_for(self, position: Int, visit: Visit) -> Bool {
  0 <= position <= @visits.size
    and (position == 0 or @visits[position - 1].day <= visit.day)
    and (position == @visits.size or visit.day <= @visits[position].day)
}

pub fn History.day_with_several_findings(self) -> Day? {
  claim (result is none) == @has_one_finding_a_day()

  var latest: Day? = none
  for at, visit in @visits {
    invariant latest == @visits[..at].last_where(earlier => earlier.is_finding())?.day

    if not visit.is_finding() { continue }
    if latest == visit.day { return visit.day }
    latest = visit.day
  }

  none
}

// The history as it stood at the end of a day.
pub fn History.through(self, day: Int) -> History {
  claim every visit in @visits { result.visits.has(visit) == (visit.day <= day) }

  // Nothing is added or reordered.
  claim result.visits.size <= @visits.size and result.visits == @visits[..result.visits.size]

  History { visits: @visits.filter(visit => visit.day <= day) }
}

// The history before a day's visits were logged. A site that was last read that day has been seen.
pub fn History.at_start_of(self, day: Int) -> History {
  claim every visit in @visits {
    result.visits.has(visit)
      == (visit.day < day or (visit.day == day and visit.outcome == :last_read))
  }

  claim every visit in result.visits { @visits.has(visit) }
  claim if @visits.any(visit => visit.day == day and visit.outcome == :last_read) {
    result.last_look() == day and result.visits.last()?.outcome == some(:last_read)
  }

  History { visits: @visits.filter(visit => visit.is_known_at_start_of(day)) }
}

fn Visit.is_known_at_start_of(self, day: Int) -> Bool { @day <= day and not @was_logged_on(day) }

pub fn History.on(self, day: Int) -> List<Visit> { @visits.filter(visit => visit.day == day) }

pub fn History.has_visit_on(self, day: Int) -> Bool {
  claim result == @visits.any(visit => visit.day == day and visit.outcome != :last_read)

  @visits.any(visit => visit.was_logged_on(day))
}

pub fn History.looks(self) -> List<Visit> {
  claim identical(result, without_moves_or_failures(@visits))
  claim every look in result { not look.is_move_or_failure() and @visits.has(look) }
  claim result.sorted((a, b) => a.day < b.day)

  // A site isn't taken to have been seen on a day when, in the end, it failed to load, unless the
  // keeper gave that as the day that he last read it.
  claim if @has_one_finding_a_day() {
    every look in result {
      look.outcome == :last_read or @on(look.day).last()?.outcome != some(:failed)
    }
  }

  @visits.filter(visit => visit.is_look())
}

// Neither a move nor a failure is ever taken for the day on which the site was last seen.
pub fn History.last_look(self) -> Day? {
  claim result == @looks().last()?.day
  claim (result is none) == @visits.all(visit => visit.is_move_or_failure())
  claim if result is some(day) {
    @visits.any(visit => visit.day == day and not visit.is_move_or_failure())
      and @visits.all(visit => visit.day <= day or visit.is_move_or_failure())
  }

  @visits.last_where(visit => visit.is_look())?.day
}

// The addresses that the site has moved to, oldest first.
pub fn History.moves(self) -> List<Address> {
  claim result == moves_among(@visits)
  claim every to in result { @visits.any(visit => visit.outcome == :moved(to)) }
  claim every visit in @visits {
    if visit.outcome is :moved(to) { result.has(to) }
  }

  @visits.filter_map(visit => if visit.outcome is :moved(to) { some(to) } else { none })
}
