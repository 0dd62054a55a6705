// How often a site changes.
//
// Updates are taken to come at random, at a steady rate. A visit only shows whether there was at
// least one since the last look, so dividing the changes seen by the days watched would come out
// too low. The estimate is instead the rate that makes the whole record most likely.
import ./history { History, Visit }

part specs/pace

// Every estimate starts from a third of an update in ten days. That's once a month, held so
// loosely that a few visits outweigh it, and it keeps the rate from being zero or infinite.
const assumed_updates = 1.0 / 3.0
const assumed_days = 10.0

// No history can give a rate outside these, in updates a day.
const slowest = 1.0e-12
const fastest = 100.0

// A rate is plausible if its log-likelihood is within this of the best, which is about a 90% range.
const plausible_drop = 1.353

// The days from one look to the next, and whether the site changed in them.
pub data Stretch { days: Int, has_changed: Bool }

// The stretches are all the evidence that there is. One runs straight across any moves or failures.
pub fn stretches(history: History) -> List<Stretch> { stretches_between(history.looks()) }

fn stretches_between(looks: [Visit]) -> List<Stretch> {
  proved require every look in looks { not look.is_move_or_failure() }
  proved require looks.sorted((a, b) => a.day < b.day)

  claim result == stretches_ending_in(looks, looks)

  // A stretch only counts as unchanged if the keeper saw the site and said so.
  claim result.count(stretch => not stretch.has_changed)
    <= looks.count(look => look.outcome == :same)
  claim result.count(stretch => stretch.has_changed)
    <= looks.count(look => look.outcome == :changed)
  claim every stretch in result { stretch.days >= 1 }

  // Each runs from a day on which he saw the site to one on which he logged that very finding.
  // None takes in the days before another look, or before the day that he last read it.
  claim every stretch in result {
    any end in looks {
      end.outcome == (if stretch.has_changed { :changed } else { :same })
        and looks.any(start => start.day == end.day - stretch.days)
        and not looks.any(other => end.day - stretch.days < other.day < end.day)
        and not looks.has(Visit { day: end.day, outcome: :last_read })
    }
  }

  days_read = looks.filter(look => look.outcome == :last_read).map(look => look.day)
  var found = List<Stretch>()
  for i, look in looks {
    invariant found == stretches_ending_in(looks[..i], looks)

    if days_read.has(look.day) { continue }
    previous = looks[..i].last_where(earlier => earlier.day < look.day) else continue
    found.push(Stretch { days: look.day - previous.day, has_changed: look.outcome is :changed })
  }

  found
}

pub data Pace { updates_a_day: F64 }

pub fn estimate(evidence: [Stretch]) -> Pace {
  watched = assumed_days + F64(evidence.sum(stretch => stretch.days))

  // At the likeliest rate, the updates that it implies, spread over the days, give that rate back.
  crossing(slowest, fastest, pace => {
    assumed_updates + pace.updates_behind(evidence) > pace.updates_a_day * watched
  })
}

// The slowest and the fastest pace that the evidence leaves plausible.
pub fn plausible_range(evidence: [Stretch]) -> (Pace, Pace) {
  best = estimate(evidence)
  least = best.log_likelihood(evidence) - plausible_drop
  (
    crossing(slowest, best.updates_a_day, pace => pace.log_likelihood(evidence) < least),
    crossing(best.updates_a_day, fastest, pace => pace.log_likelihood(evidence) > least),
  )
}

// Finds where `is_too_slow` stops being true, by halving the range on a logarithmic scale.
fn crossing(from: F64, to: F64, is_too_slow: fn(Pace) -> Bool) -> Pace {
  var low = from, high = to
  for _ in 0..24 {
    middle = (low * high).sqrt()
    if is_too_slow(Pace { updates_a_day: middle }) { low = middle } else { high = middle }
  }

  Pace { updates_a_day: (low * high).sqrt() }
}

pub fn Pace.days_between_updates(self) -> F64 { 1.0 / @updates_a_day }

pub fn Pace.chance_of_change(self, days: Int) -> F64 {
  claim if days == 0 and result >= 0.0 { result == 0.0 }

  -(-@updates_a_day * F64(days)).expm1()
}

// What a visit is worth, in days, to an index that last saw the site this long ago. It's low for a
// site that changes so often that it will be stale again by morning.
pub fn Pace.worth_of_visit(self, days_unseen: Int) -> F64 {
  chance = @chance_of_change(days_unseen)
  chance * @days_between_updates() - (1.0 - chance) * F64(days_unseen)
}

// How many updates there probably were, counting those that hid behind another.
pub fn Pace.updates_behind(self, evidence: [Stretch]) -> F64 {
  var updates = 0.0
  for stretch in evidence {
    if stretch.has_changed {
      updates += @updates_a_day * F64(stretch.days) / @chance_of_change(stretch.days)
    }
  }

  updates
}

fn Pace.log_likelihood(self, evidence: [Stretch]) -> F64 {
  var total = assumed_updates * @updates_a_day.ln() - assumed_days * @updates_a_day
  for stretch in evidence {
    total += if stretch.has_changed {
      @chance_of_change(stretch.days).ln()
    } else {
      -@updates_a_day * F64(stretch.days)
    }
  }

  total
}
