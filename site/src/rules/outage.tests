import ./histories { history_of }
import ./history { Outcome }

fn failing_on(days: [Int]) -> History { history_of(days.map(day => (day, Outcome.failed))) }

test "a keeper who follows the retries gives a site up after three weeks" {
  var tries: List<Int> = [0]
  while not is_gone(failing_on(tries)) {
    tries.push(current(failing_on(tries))?.retry_day() else panic("the site is failing"))
  }

  expect tries == [0, 1, 3, 7, 14, 21]
  expect current(failing_on(tries)) == Outage { since: 0, last_try: 21, strikes: [0, 7, 14, 21] }
}

test "failing every day for twenty days isn't enough" {
  expect not is_gone(failing_on(List.filled_by(21, day => day)))
  expect is_gone(failing_on(List.filled_by(22, day => day)))
}

test "a bad week and one failure a year later isn't enough" {
  expect not is_gone(failing_on([0, 1, 2, 3, 4, 5, 365]))
}

test "any visit on which the site loads wipes the strikes" {
  loaded =
    each(Outcome.same, Outcome.changed, Outcome.last_read, Outcome.moved("https://new.example"))
  var history = failing_on([0, 7, 14, 21])
  history.log(Visit { day: 22, outcome: loaded })
  expect current(history) is none and not is_gone(history)

  history.log(Visit { day: 30, outcome: :failed })
  expect current(history) == Outage { since: 30, last_try: 30, strikes: [30] }
}

test "a look that's logged late breaks the run in two" {
  var history = failing_on([0, 7, 14, 21])
  history.log(Visit { day: 3, outcome: :same })
  expect not is_gone(history)
}

test "a site that was never visited has no outage" {
  expect current(History()) is none and not is_gone(History())
}

test "a site is gone just when four of its closing failures are a week or more apart" (
  gaps: List<(u8, u8)>,
) {
  var history = History(), day = 0, failures = List<Int>()
  for (gap, luck) in gaps {
    day += 1 + gap % 9
    history.log(Visit { day, outcome: if luck % 8 == 7 { :same } else { :failed } })
    if luck % 8 == 7 { failures.clear() } else { failures.push(day) }
  }

  // Each pass keeps the failures that can end a chain which is one longer.
  var ends = copy failures
  for _ in 0..3 {
    ends = failures.filter(later => ends.any(earlier => later - earlier >= 7))
  }

  expect is_gone(history) == not ends.is_empty()
}
