// Where a site stands on a given day, which is what decides its place in the round.
import ./history { Day, History, Visit }
import ./outage
import ./pace { Pace }
import ./site { Importance, MaxGap, Minutes, Site }

// Below this chance of a change, a site isn't worth a visit, even if there's time to spare.
pub const least_chance = 0.1

// With no pace to go by, a first visit is taken to be worth this many days.
const worth_of_first_visit = 30.0

pub type Chance = F64 where 0.0 <= it <= 1.0

// What a visit is worth to the index's freshness, in days. Were it ever negative, a weight would
// count against its site.
pub type Worth = F64 where it >= 0.0

// The rows are in the order that a round takes them.
pub table Status | calls_for_visit: Bool {
  overdue        | true
  retry_due      | true
  promising      | true
  unlikely       | false
  waiting        | false
  gone           | false
}

pub data Standing {
  key id: Text,
  minutes: Minutes,
  importance: Importance,
  status: Status,
  // The days since the site was last seen, or since it was added if it never has been.
  gap: Int,
  // The maximum gap that applies to it, which is its own or else the book's.
  max_gap: MaxGap,
  // The chance that the index is out of date, which is certain for a site that was never seen.
  chance: Chance,
  worth: Worth,
  is_done: Bool = false,
  is_put_off: Bool = false,
}

// A site that's past its maximum gap comes first, even if it has been put off.
pub fn Standing.is_wanted(self) -> Bool {
  claim result
    == (@status == :overdue or (@status is (:retry_due | :promising) and not @is_put_off))

  @status is :overdue or (@status.calls_for_visit and not @is_put_off)
}

// What a standing has to be on `day`, for a site that has had the visits in `past`.
pub spec fn Standing.follows_from(
  self,
  site: Site,
  past: History,
  its_pace: Pace,
  day: Day,
  book_gap: MaxGap,
) -> Bool {
  opaque

  is_gone = outage.is_gone(past)
  is_failing = outage.current(past) is not none
  is_waiting = not is_gone and outage.current(past) is some(run) and day < run.retry_day()
  is_overdue = @gap > @max_gap and not is_gone and not is_waiting
  @id == site.id
    and @minutes == site.minutes
    and @importance == site.importance
    and @is_put_off == (site.put_off_until is some(chosen) and day < chosen)
    and @max_gap == (site.own_gap else book_gap)
    and @gap == day - (past.last_look() else site.added)
    and identical(
      @chance,
      if past.last_look() is none { 1.0 } else { its_pace.chance_of_change(@gap) },
    )
    and identical(
      @worth,
      if past.last_look() is none { 30.0 } else { its_pace.worth_of_visit(@gap) },
    )
    and (@status == :gone) == is_gone
    and (@status == :waiting) == is_waiting
    and (@status == :overdue) == is_overdue
    and (@status == :retry_due) == (is_failing and not (is_gone or is_waiting or is_overdue))
    and (@status == :promising) == (not is_failing and not is_overdue and @chance >= 0.1)
}

// The standing that a site had on the morning of `day`. That day's own visits only mark it as
// done, so the round doesn't reshuffle as the keeper works through it.
pub fn at_start_of(day: Day, site: Site, book_gap: MaxGap) -> Standing {
  spec visits = site.history.visits
  spec past = site.history.at_start_of(day)
  spec max_gap = site.own_gap else book_gap
  claim result.follows_from(site, past, pace.estimate(pace.stretches(past)), day, book_gap)

  // The day that a site was last read counts as seeing it, and takes no time from the evening.
  claim result.is_done == visits.any(visit => visit.day == day and visit.outcome != :last_read)
  claim if visits.has(Visit { day, outcome: :last_read }) {
    result.gap == 0 and not result.status.calls_for_visit
  }

  // A site that's past its maximum gap is overdue, unless its latest visit failed.
  claim if day - site.added > max_gap
      and visits.all(visit => visit.is_move_or_failure() or day - visit.day > max_gap) {
    result.status == :overdue or past.visits.last()?.outcome == some(:failed)
  }

  // A site that has been seen within its maximum gap never jumps the queue.
  claim if visits.any(visit => not visit.is_move_or_failure() and 0 < day - visit.day <= max_gap) {
    result.status != :overdue
  }

  // No site is given up without weeks of failures, or within three weeks of loading.
  claim if result.status == :gone { outage.has_failed_for_weeks(past.visits) }
  claim if visits.any(visit => visit.outcome != :failed and 0 < day - visit.day <= 21) {
    result.status != :gone
  }

  // No site is kept waiting unless it failed in the last week.
  claim if result.status == :waiting {
    visits.any(visit => visit.outcome == :failed and 0 < day - visit.day < 7)
  }

  its_pace = pace.estimate(pace.stretches(site.history.at_start_of(day)))
  at_start_with(site.history, its_pace, day, site, book_gap)
}

// The same for any history and pace, such as those that the forecast imagines.
pub fn at_start_with(
  history: History,
  its_pace: Pace,
  day: Day,
  site: Site,
  book_gap: MaxGap,
) -> Standing {
  claim result.follows_from(site, history.at_start_of(day), its_pace, day, book_gap)
  claim result.is_done == history.has_visit_on(day)

  Standing {
    ..judge(site, history.at_start_of(day), its_pace, day, book_gap),
    is_done: history.has_visit_on(day),
  }
}

// The standing on `day` of a site that has had the visits in `past`, and changes at this pace.
pub fn judge(site: Site, past: History, its_pace: Pace, day: Day, book_gap: MaxGap) -> Standing {
  claim result.follows_from(site, past, its_pace, day, book_gap)

  // No site that's still alive can be forgotten, however slow it is or whatever has gone wrong.
  spec longest = site.own_gap else book_gap
  claim if day - site.added > longest and past.visits.all(visit => day - visit.day > longest) {
    result.status is (:overdue | :gone)
  }

  last_look = past.last_look()
  gap = day - (last_look else site.added)
  max_gap = site.max_gap(book_gap)
  chance = if last_look is none { 1.0 } else { its_pace.chance_of_change(gap) }
  worth = if last_look is none { worth_of_first_visit } else { its_pace.worth_of_visit(gap) }
  retry_day = outage.current(past)?.retry_day()
  status: Status = if outage.is_gone(past) {
    :gone
  } else if retry_day is some(retry) and day < retry {
    :waiting
  } else if gap > max_gap {
    :overdue
  } else if retry_day is not none {
    :retry_due
  } else if chance >= least_chance {
    :promising
  } else {
    :unlikely
  }

  Standing {
    id: site.id,
    minutes: site.minutes,
    importance: site.importance,
    status,
    gap,
    max_gap,
    chance,
    worth,
    is_put_off: site.is_put_off_on(day),
  }
}

// Moves and failures leave a site's chance of a change alone in the round, and its worth and gap
// too.
pub proof fn moves_and_failures_leave_the_chance_alone(
  tried: Site,
  untried: Site,
  day: Day,
  book_gap: MaxGap,
) {
  require tried.has_only_moves_and_failures_more_than(untried)
  claim if at_start_of(day, tried, book_gap) returns one
      and at_start_of(day, untried, book_gap) returns other {
    identical(one.chance, other.chance)
      and identical(one.worth, other.worth)
      and one.gap == other.gap
  }

  history.moves_and_failures_hide_no_looks(tried.history, untried.history, day)
}

// Neither importance nor any gap changes a site's chance of a change in the round, or its worth.
pub proof fn settings_leave_the_chance_alone(
  site: Site,
  changed: Site,
  day: Day,
  book_gap: MaxGap,
  changed_gap: MaxGap,
) {
  require changed.differs_only_in_settings(site)
  claim if at_start_of(day, site, book_gap) returns one
      and at_start_of(day, changed, changed_gap) returns other {
    identical(one.chance, other.chance)
      and identical(one.worth, other.worth)
      and one.gap == other.gap
  }
}

// Importance changes nothing else in a standing, so it can't make a site overdue or worth a visit.
pub proof fn importance_leaves_the_standing_alone(
  site: Site,
  importance: Importance,
  day: Day,
  book_gap: MaxGap,
) {
  claim if at_start_of(day, site, book_gap) returns one
      and at_start_of(day, Site { ..site, importance }, book_gap) returns other {
    identical(other, Standing { ..one, importance })
  }
}

// Nor does putting a site off, or bringing it back, and from the chosen day it's judged as usual.
pub proof fn putting_off_leaves_the_standing_alone(
  site: Site,
  chosen: Day?,
  day: Day,
  book_gap: MaxGap,
) {
  claim if at_start_of(day, site, book_gap) returns one
      and at_start_of(day, Site { ..site, put_off_until: chosen }, book_gap) returns other {
    identical(other, Standing { ..one, is_put_off: chosen is some(back) and day < back })
  }
}
