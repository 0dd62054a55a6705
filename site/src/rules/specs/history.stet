// What history.stet's claims mean, and what's proved of several steps or of two histories.
part of history

pub spec fn in_its_place(visit: Visit, others: [Visit]) -> [Visit] {
  position = others.find_where(other => other.day > visit.day) else others.size
  others[..position] + [visit] + others[position..]
}

spec fn moves_among(visits: [Visit]) -> [Address] {
  visits.filter_map(visit => if visit.outcome is :moved(to) { some(to) } else { none })
}

pub spec fn History.has_one_finding_a_day(self) -> Bool {
  every later in 0..@visits.size {
    every earlier in 0..later {
      @visits[earlier].day != @visits[later].day
        or @visits[earlier].outcome is (:moved(_) | :last_read)
        or @visits[later].outcome is (:moved(_) | :last_read)
    }
  }
}

pub spec fn Visit.is_move_or_failure(self) -> Bool { @outcome is (:moved(_) | :failed) }

spec fn without_moves_or_failures(visits: [Visit]) -> [Visit] {
  visits.filter(visit => not visit.is_move_or_failure())
}

// Each may have any number of them, on any days and in any order.
pub spec fn History.differs_only_in_moves_and_failures(self, other: History) -> Bool {
  identical(without_moves_or_failures(@visits), without_moves_or_failures(other.visits))
}

// Histories that differ only in their moves and failures had the same looks on any day.
pub proof fn moves_and_failures_hide_no_looks(one: History, other: History, day: Int) {
  require one.differs_only_in_moves_and_failures(other)
  claim identical(one.through(day).looks(), other.through(day).looks())
  claim one.through(day).last_look() == other.through(day).last_look()
  claim identical(one.at_start_of(day).looks(), other.at_start_of(day).looks())
  claim one.at_start_of(day).last_look() == other.at_start_of(day).last_look()

  filters_commute(one.visits, day)
  filters_commute(other.visits, day)
}

// Entries that are dated after today make no difference to how a history stood this morning.
pub proof fn cut_short_twice(history: History, today: Day) {
  spec mornings = history.at_start_of(today)
  claim identical(history.through(today).at_start_of(today), mornings)
  claim history.has_visit_on(today) or identical(history.through(today), mornings)
  claim history.through(today).has_visit_on(today) == history.has_visit_on(today)

  filters_merge(history.visits, today)
}

// Striking out an entry and putting it back leaves the history just as it was.
pub proof fn putting_back_undoes_a_strike(history: History, position: Int) {
  require 0 <= position < history.visits.size and history.has_one_finding_a_day()
  claim struck_out_and_put_back(history, position) == history
}

spec fn struck_out_and_put_back(history: History, position: Int) -> History? {
  visit = try history.visits.get(position)
  var changed = copy history
  changed.strike_out(position, visit)
  changed.put_back(position, visit) catch _ { return none }
  changed
}
