// What to do about a site that won't load: when to try it again, and when to give it up.
import ./history { Day, History, Visit }

pub const week = 7
pub const strikes_until_gone = 4

// An unbroken run of failed visits, up to the latest one. The first failure is a strike, and so is
// each that comes at least a week after the strike before it.
pub data Outage { since: Day, last_try: Day, strikes: List<Day> }

// The visits since the site was last seen or moved, all of which failed.
fn failures_at_end(visits: [Visit]) -> [Visit] {
  claim result.size <= visits.size and result == visits[visits.size - result.size..]
  claim every visit in result { visit.outcome == :failed }
  claim result.size == visits.size or visits[visits.size - result.size - 1].outcome != :failed

  last_other = visits.find_last_where(visit => visit.outcome is not :failed) else return visits
  visits[last_other + 1..]
}

fn strikes_among(failures: [Visit]) -> List<Day> {
  proved require failures.sorted((a, b) => a.day < b.day)
  claim every i in 1..result.size { result[i] - result[i - 1] >= week }
  claim every strike in result { failures.any(failure => failure.day == strike) }

  // A failure is only passed over if it comes within a week of a strike.
  claim every failure in failures { is_in_week_of_strike(failure.day, result) }

  var strikes = List<Day>()
  for failure in failures {
    if strikes.last() is some(previous) and failure.day - previous < week { continue }
    strikes.push(failure.day)
  }

  strikes
}

spec fn is_in_week_of_strike(day: Day, strikes: [Day]) -> Bool {
  any strike in strikes { strike <= day < strike + 7 }
}

// Four failures that are a week or more apart fall in the weeks of four different strikes.
proof fn four_failures_make_four_strikes(failures: [Visit], strikes: [Day]) {
  require every failure in failures { is_in_week_of_strike(failure.day, strikes) }
  claim if has_four_weekly(failures) { strikes.size >= 4 }
}

// It's none unless the latest visit failed.
pub fn current(history: History) -> Outage? {
  claim (result is not none) == (history.visits.last()?.outcome == some(:failed))
  claim if result is some(run) { run.last_try == history.visits.last()?.day }
  claim if result is some(run) { run.since == failures_at_end(history.visits).first()?.day }

  failures = failures_at_end(history.visits)
  Outage {
    since: (try failures.first()).day,
    last_try: (try failures.last()).day,
    strikes: strikes_among(failures),
  }
}

// Each wait is a day longer than the outage had lasted, so they go 1, 2, 4 and then 7 days.
pub fn Outage.retry_day(self) -> Int {
  // A site that won't load is never asked for twice in a day, nor left for over a week.
  claim @last_try < result <= @last_try + 7
  claim if @last_try - @since >= 6 { result == @last_try + 7 }
  claim if 0 <= @last_try - @since < 6 { result - @last_try == @last_try - @since + 1 }

  @last_try + (@last_try - @since + 1).clamp(1, week)
}

// The day of the strike that made the site gone.
pub fn Outage.gone_on(self) -> Day? { @strikes.get(strikes_until_gone - 1) }

// The day from which the chart leaves a site out.
pub fn day_gone(history: History) -> Day? {
  claim (result is not none) == is_gone(history)

  // By that day it had already failed for weeks, and it hasn't loaded since.
  claim if result is some(day) { has_four_weekly_by(day, failures_at_end(history.visits)) }

  current(history)?.gone_on()
}

pub fn is_gone(history: History) -> Bool {
  claim result == has_failed_for_weeks(history.visits)

  // A site that loaded in the three weeks before its latest visit isn't gone.
  claim if result {
    every visit in history.visits {
      visit.outcome == :failed or history.visits.any(later => later.day - visit.day >= 21)
    }
  }

  proof four_failures_make_four_strikes(
    failures_at_end(history.visits),
    strikes_among(failures_at_end(history.visits)),
  )

  // The closing run is the one that the claim asks for. The proof is slow without being told.
  spec first = history.visits.size - failures_at_end(history.visits).size
  prove if current(history)?.gone_on() is not none { has_four_weekly(history.visits[first..]) }
  current(history)?.gone_on() is not none
}

// There are four failures, each a week or more after the one before, and nothing else since the
// first.
pub spec fn has_failed_for_weeks(visits: [Visit]) -> Bool {
  any first in 0..visits.size {
    (every visit in visits[first..] { visit.outcome == :failed })
      and has_four_weekly(visits[first..])
  }
}

spec fn has_four_weekly(visits: [Visit]) -> Bool {
  any a in visits {
    any b in visits {
      any c in visits {
        any d in visits {
          a.day + 7 <= b.day and b.day + 7 <= c.day and c.day + 7 <= d.day
        }
      }
    }
  }
}

// The same, where the fourth is on `day`.
spec fn has_four_weekly_by(day: Day, visits: [Visit]) -> Bool {
  any a in visits {
    any b in visits {
      any c in visits {
        a.day + 7 <= b.day and b.day + 7 <= c.day and c.day + 7 <= day
      }
    }
  } and visits.any(last => last.day == day)
}
