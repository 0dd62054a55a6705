import ./histories { site_with }
import ./history { Outcome }

fn status_on(day: Day, visits: [(Int, Outcome)]) -> Status {
  at_start_of(day, site_with("moss", visits), 30).status
}

test "a site is overdue from the day after its maximum gap" {
  expect status_on(40, [(10, :same)]) == :promising
  expect status_on(41, [(10, :same)]) == :overdue
}

test "a failed visit doesn't restart the gap, or lower the chance of a change" {
  tried = at_start_of(45, site_with("moss", [(10, :same), (39, :failed)]), 30)
  expect tried == at_start_of(45, site_with("moss", [(10, :same)]), 30)
  expect tried.gap == 35 and tried.status == :overdue
}

test "an unreachable site waits for its retry, even past the maximum gap" {
  failing: List<(Int, Outcome)> = [(0, :same), (40, :failed), (43, :failed)]
  expect status_on(46, failing) == :waiting
  expect status_on(47, failing) == :overdue
  expect status_on(3, [(1, :same), (2, :failed)]) == :retry_due
}

test "a site that was never seen is sure to have something new" {
  expect at_start_of(0, site_with("moss", []), 30).chance == 1.0
  expect status_on(30, []) == :promising and status_on(31, []) == :overdue
}

// At once a month, the chance is 1 - e^(-3/30), or 9.5%, after three days, and 12.5% after four.
test "a site isn't worth a visit until it has a one in ten chance of a change" {
  expect status_on(3, [(0, :same)]) == :unlikely
  expect status_on(4, [(0, :same)]) == :promising
}

test "the day's own visit marks a site as done, and a later one is ignored" {
  before = at_start_of(20, site_with("moss", [(0, :same)]), 30)
  expect at_start_of(20, site_with("moss", [(0, :same), (9000, :changed)]), 30) == before
  expect at_start_of(20, site_with("moss", [(0, :same), (20, :failed)]), 30)
    == Standing { ..before, is_done: true }
}

test "a site is given up the morning after its fourth weekly failure, and no sooner" {
  failing: List<(Int, Outcome)> = [(1, :failed), (8, :failed), (15, :failed), (22, :failed)]
  expect [2, 9, 16, 22, 23].map(day => status_on(day, failing))
    == [:retry_due, :waiting, :waiting, :retry_due, :gone]
}

test "a site that's put off is wanted again on that day, or once it's past its gap" {
  moss = Site { ..site_with("moss", [(0, :same)]), put_off_until: 20 }
  expect [19, 20, 21].map(day => at_start_of(day, moss, 30).is_wanted()) == [false, true, true]
  expect [14, 15, 16].map(day => at_start_of(day, moss, 14).is_wanted()) == [false, true, true]
}
