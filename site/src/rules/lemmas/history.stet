// Facts about lists of visits that the proofs in history.stet rest on.
part of history

proof fn corrections_spare_moves(visits: [Visit], visit: Visit) {
  claim moves_among(visits.filter(other => not visit.corrects(other))) == moves_among(visits)

  if visits.size > 0 { corrections_spare_moves(visits[..visits.size - 1], visit) }
}

proof fn moves_around(visits: [Visit], position: Int, added: Visit) {
  require 0 <= position <= visits.size

  spec after = moves_among(visits[..position] + [added] + visits[position..])
  claim if added.outcome is :moved(to) {
    visits[position..].any(visit => visit.is_move()) or after.last() == to
  } else {
    after == moves_among(visits)
  }
}

// Wherever a failure goes among some visits, the rest are as they were, and so are the other days.
proof fn failures_around(visits: [Visit], position: Int, added: Visit) {
  require 0 <= position <= visits.size

  spec after = visits[..position] + [added] + visits[position..]
  claim added.outcome != :failed
    or identical(
      after.filter(visit => visit.outcome != :failed),
      visits.filter(visit => visit.outcome != :failed),
    )
  claim every day: Int {
    day == added.day
      or after.last_where(visit => visit.day == day) == visits.last_where(visit => visit.day == day)
  }
}

proof fn looks_are_among_the_rest(visits: [Visit], one: History, other: History) {
  require every visit in visits { one.is_look(visit) == other.is_look(visit) }
  claim visits.filter(visit => one.is_look(visit))
    == visits.filter(visit => visit.outcome != :failed).filter(visit => other.is_look(visit))

  if visits.size > 0 {
    looks_are_among_the_rest(visits[..visits.size - 1], one, other)
  }
}

proof fn looks_through(history: History, day: Int) {
  claim history.through(day).looks() == history.looks().filter(look => look.day <= day)

  prove every visit in history.visits {
    if visit.day <= day {
      history.through(day).is_look(visit) == history.is_look(visit)
    }
  } by {
    days_end_alike(history.visits, day, visit.day)
  }

  filters_commute(history.visits, day, history.through(day), history)
}

proof fn days_end_alike(visits: [Visit], last_day: Int, day: Int) {
  claim if day <= last_day {
    visits.filter(visit => visit.day <= last_day).last_where(visit => visit.day == day)
      == visits.last_where(visit => visit.day == day)
  }

  if visits.size > 0 { days_end_alike(visits[..visits.size - 1], last_day, day) }
}

proof fn filters_merge(visits: [Visit], day: Int) {
  claim visits.filter(visit => visit.day <= day).filter(visit => visit.day <= day - 1)
    == visits.filter(visit => visit.day <= day - 1)

  if visits.size > 0 { filters_merge(visits[..visits.size - 1], day) }
}

proof fn filters_commute(visits: [Visit], day: Int, past: History, whole: History) {
  require every visit in visits {
    if visit.day <= day { past.is_look(visit) == whole.is_look(visit) }
  }

  claim visits.filter(visit => visit.day <= day).filter(visit => past.is_look(visit))
    == visits.filter(visit => whole.is_look(visit)).filter(visit => visit.day <= day)

  if visits.size > 0 { filters_commute(visits[..visits.size - 1], day, past, whole) }
}
