// The exact figures here come from a separate search of 400,000 rates for the likeliest one.
import random
import ./histories { history_of }
import ./history { Outcome }

const move = Outcome.moved("https://new.example")

fn changed(days: Int) -> Stretch { Stretch { days, has_changed: true } }
fn quiet(days: Int) -> Stretch { Stretch { days, has_changed: false } }

fn days_between(evidence: [Stretch]) -> Text {
  estimate(evidence).days_between_updates().to_fixed(1)
}

test "the first look only starts the clock" {
  expect stretches(history_of([(3, :changed)])).is_empty()
  expect days_between([]) == "30.0"
}

test "a stretch runs across failures, and failures at the end add nothing" {
  history = history_of([(0, :same), (4, :failed), (5, :failed), (9, :changed), (30, :failed)])
  expect stretches(history) == [changed(9)]
}

test "the evidence from before a move still counts" {
  history = history_of([(0, :same), (4, :changed), (10, move), (12, :same)])
  expect stretches(history) == [changed(4), quiet(8)]
}

test "what was found on the day of a move counts once, in either order" {
  expect stretches(history_of([(0, :same), (6, move), (6, :changed)])) == [changed(6)]
  expect stretches(history_of([(0, :same), (6, :changed), (6, move)])) == [changed(6)]
}

test "a move starts no stretch, whether a failure comes before it or after" {
  expect stretches(history_of([(0, :same), (6, move), (6, :failed), (7, :same)])) == [quiet(7)]
  expect stretches(history_of([(0, :same), (6, :failed), (6, move), (7, :same)])) == [quiet(7)]
}

// Each entry is drawn as the wait before it and its kind, so several often share a day.
test "the stretches agree with a plain walk through the days" (entries: List<(u8, u8)>) {
  outcomes: List<Outcome> = [:same, :changed, :last_read, :failed, move]
  var history = History(), last_day = 0
  for (wait, luck) in entries {
    last_day += wait % 3
    history.log(Visit { day: last_day, outcome: outcomes[luck % 5] })
  }

  var expected = List<Stretch>(), seen: Int? = none
  for day in 0..=last_day {
    found = history.on(day).map(visit => visit.outcome)
    if found.has(:last_read) { seen = day }
    if not (found.has(:same) or found.has(:changed)) { continue }
    if seen is some(since) and since < day {
      expected.push(if found.has(:same) { quiet(day - since) } else { changed(day - since) })
    }

    seen = day
  }

  expect stretches(history) == expected
}

test "six changes in eight weekly visits mean more than six updates" {
  evidence = List.filled(6, changed(7)) + List.filled(2, quiet(7))
  expect days_between(evidence) == "6.5"
  expect estimate(evidence).updates_behind(evidence).to_fixed(1) == "9.8"

  (slow, fast) = plausible_range(evidence)
  expect fast.days_between_updates().to_fixed(1) == "3.5"
  expect slow.days_between_updates().to_fixed(1) == "13.9"
}

test "uneven gaps, a site that always changes and one that never does" {
  expect days_between([changed(2), quiet(30), changed(5), changed(60)]) == "17.7"
  expect days_between(List.filled(8, changed(7))) == "3.5"
  expect days_between(List.filled(9, quiet(10))) == "300.0"
}

fn simulated(true_rate: F64, visits: Int, seed: Int) -> List<Stretch> {
  var rng = random.new(seed), evidence = List<Stretch>()
  for _ in 0..visits {
    days = 1 + rng.below(14)
    first_update = -(1.0 - rng.float()).ln() / true_rate
    evidence.push(Stretch { days, has_changed: first_update < F64(days) })
  }

  evidence
}

test "the estimate finds the true rate from visits that miss most updates" {
  true_rate = each(0.02, 0.1, 0.4)
  found = estimate(simulated(true_rate, 50_000, 7))
  expect found.updates_a_day.is_near(true_rate, true_rate * 0.04)
}

test "a change never slows the estimate, and a quiet visit never quickens it" (
  history: History,
  gap: u8,
) {
  evidence = stretches(history)
  before = estimate(evidence).updates_a_day
  expect slowest * 2.0 < before < fastest / 2.0
  expect estimate(evidence + [changed(Int(gap) + 1)]).updates_a_day >= before
  expect estimate(evidence + [quiet(Int(gap) + 1)]).updates_a_day <= before
}

// Dividing the changes by the days, with the same opening guess, would miss the hidden updates.
test "the estimate is above a plain count of the changes, and is the likeliest rate" (
  visits: List<(u8, Bool)>,
) {
  evidence = visits.map(((gap, has_changed)) => Stretch { days: Int(gap) + 1, has_changed })
  changes = evidence.count(stretch => stretch.has_changed)
  counted = (1.0 / 3.0 + F64(changes)) / F64(10 + evidence.sum(stretch => stretch.days))
  rate = estimate(evidence).updates_a_day
  expect if changes == 0 { rate.is_near(counted, counted * 1.0e-5) } else { rate > counted }
  for other in [rate * 0.99, rate * 1.01] {
    expect plain_likelihood(other, evidence) < plain_likelihood(rate, evidence)
  }
}

// It's a logarithm, and counts the opening guess as a third of an update in ten days.
fn plain_likelihood(rate: F64, evidence: [Stretch]) -> F64 {
  var total = rate.ln() / 3.0 - 10.0 * rate
  for stretch in evidence {
    expected = rate * F64(stretch.days)
    total += if stretch.has_changed { (1.0 - (-expected).exp()).ln() } else { -expected }
  }

  total
}

test "a visit is worth no less than nothing, and no more than the days unseen, at any pace" {
  its_pace = Pace { updates_a_day: each(slowest, 1.0e-7, 0.001, 0.3, 7.0, fastest) }
  days = each(0, 1, 2, 45, 365, 4_000_000)
  expect 0.0 <= its_pace.worth_of_visit(days) <= F64(days)
}
