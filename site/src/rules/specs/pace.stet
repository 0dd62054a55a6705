// What pace.stet's claims mean, and what's proved of two estimates.
part of pace

// Each finding ends a stretch, which began at the last look on an earlier day. But one that's for
// the very day that the site was last read is measured from that, and so has no days in it.
spec fn stretches_ending_in(looks: [Visit], all_looks: [Visit]) -> [Stretch] {
  latest = looks.last() else return []
  earlier = looks[..looks.size - 1]
  if latest.outcome is (:changed | :same)
      and not all_looks.has(Visit { day: latest.day, outcome: :last_read })
      and earlier.last_where(look => look.day < latest.day) is some(start) {
    stretches_ending_in(earlier, all_looks)
      + [Stretch { days: latest.day - start.day, has_changed: latest.outcome == :changed }]
  } else {
    stretches_ending_in(earlier, all_looks)
  }
}

// Moves and failures make no difference to the evidence or the estimate, however many there are.
pub proof fn moves_and_failures_are_not_evidence(one: History, other: History) {
  require one.differs_only_in_moves_and_failures(other)
  claim stretches(one) == stretches(other)
  claim identical(estimate(stretches(one)), estimate(stretches(other)))
}
