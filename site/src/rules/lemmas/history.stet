// Facts about lists of visits that the proofs in history.stet rest on.
part of history

proof fn corrections_spare_moves(visits: [Visit], visit: Visit) {
  claim moves_among(visits.filter(other => not visit.corrects(other))) == moves_among(visits)

  if visits.size > 0 { corrections_spare_moves(visits[..visits.size - 1], visit) }
}

proof fn corrections_spare_looks(visits: [Visit], visit: Visit) {
  claim visits.any(other => visit.corrects(other) and other.is_look())
    or without_moves_or_failures(visits.filter(other => not visit.corrects(other)))
      == without_moves_or_failures(visits)

  if visits.size > 0 { corrections_spare_looks(visits[..visits.size - 1], visit) }
}

proof fn moves_around(visits: [Visit], position: Int, added: Visit) {
  require 0 <= position <= visits.size

  spec after = moves_among(visits[..position] + [added] + visits[position..])
  claim if added.outcome is :moved(to) {
    visits[position..].any(visit => visit.is_move()) or after.last() == to
  } else {
    after == moves_among(visits)
  }
}

// Wherever a move or a failure goes among some visits, they have the same looks.
proof fn looks_around(visits: [Visit], position: Int, added: Visit) {
  require 0 <= position <= visits.size
  claim if added.is_move_or_failure() {
    identical(
      without_moves_or_failures(visits[..position] + [added] + visits[position..]),
      without_moves_or_failures(visits),
    )
  }
}

proof fn filters_merge(visits: [Visit], day: Int) {
  claim visits.filter(visit => visit.day <= day).filter(visit => visit.is_known_at_start_of(day))
    == visits.filter(visit => visit.is_known_at_start_of(day))
  claim visits.any(visit => visit.was_logged_on(day))
    or visits.filter(visit => visit.day <= day)
      == visits.filter(visit => visit.is_known_at_start_of(day))

  if visits.size > 0 { filters_merge(visits[..visits.size - 1], day) }
}

proof fn filters_commute(visits: [Visit], day: Int) {
  claim without_moves_or_failures(visits.filter(visit => visit.day <= day))
    == without_moves_or_failures(visits).filter(visit => visit.day <= day)
  claim without_moves_or_failures(visits.filter(visit => visit.is_known_at_start_of(day)))
    == without_moves_or_failures(visits).filter(visit => visit.is_known_at_start_of(day))

  if visits.size > 0 { filters_commute(visits[..visits.size - 1], day) }
}
