// Where a site stands on a given day, which is what decides its place in the round.
import ./history { Day, History }
import ./outage
import ./pace { Pace }
import ./site { MaxGap, Minutes, Site }

// Below this chance of a change, a site isn't worth a visit, even if there's time to spare.
pub const least_chance = 0.1

pub type Chance = F64 where 0.0 <= it <= 1.0

// The rows are in the order that a round takes them.
pub table Status | is_wanted: Bool {
  overdue        | true
  retry_due      | true
  promising      | true
  unlikely       | false
  waiting        | false
  gone           | false
}

pub data Standing {
  key id: Text,
  minutes: Minutes,
  status: Status,
  // The days since the site last loaded, or since it was added if it never has.
  gap: Int,
  // The chance that the index is out of date, which is certain for a site that was never seen.
  chance: Chance,
  is_done: Bool = false,
}

// The standing that a site had on the morning of `day`. That day's own visits only mark it as
// done, so the round doesn't reshuffle as the keeper works through it.
pub fn at_start_of(day: Day, site: Site, max_gap: MaxGap) -> Standing {
  claim result.id == site.id and result.minutes == site.minutes
  claim result.is_done == site.history.visits.any(visit => visit.day == day)

  // A site that's past the maximum gap is overdue, unless its latest visit failed.
  claim if day - site.added > max_gap
      and site.history.visits.all(visit => visit.outcome == :failed or day - visit.day > max_gap) {
    result.status == :overdue
      or site.history.through(day - 1).visits.last()?.outcome == some(:failed)
  }

  past = site.history.through(day - 1)
  Standing {
    ..judge(site, past, pace.estimate(pace.stretches(past)), day, max_gap),
    is_done: site.history.visits.any(visit => visit.day == day),
  }
}

// The standing on `day` of a site that has had the visits in `past`, and changes at this pace.
pub fn judge(site: Site, past: History, its_pace: Pace, day: Day, max_gap: MaxGap) -> Standing {
  claim result.id == site.id and result.minutes == site.minutes
  claim result.gap == day - (past.last_look() else site.added)
  claim (result.status == :gone) == outage.is_gone(past)
  claim (result.status == :waiting)
    == (not outage.is_gone(past) and outage.current(past) is some(run) and day < run.retry_day())
  claim (result.status == :overdue)
    == (result.gap > max_gap and result.status is not (:gone | :waiting))

  // No site that's still alive can be forgotten, however slow it is or whatever has gone wrong.
  claim if day - site.added > max_gap and past.visits.all(visit => day - visit.day > max_gap) {
    result.status is (:overdue | :gone)
  }

  last_look = past.last_look()
  gap = day - (last_look else site.added)
  chance = if last_look is none { 1.0 } else { its_pace.chance_of_change(gap) }
  retry_day = outage.current(past)?.retry_day()
  status: Status = if outage.is_gone(past) {
    :gone
  } else if retry_day is some(retry) and day < retry {
    :waiting
  } else if gap > max_gap {
    :overdue
  } else if retry_day is not none {
    :retry_due
  } else if chance >= least_chance {
    :promising
  } else {
    :unlikely
  }

  Standing { id: site.id, minutes: site.minutes, status, gap, chance }
}
