import ./site { Minutes }
import ./standing { Status }

fn stop(id: Str, status: Status, minutes: Minutes, gap: Int = 1, chance: F64 = 0.5) -> Standing {
  Standing { id, minutes, status, gap, chance }
}

fn ids(stops: [Standing]) -> List<Text> { stops.map(one => one.id) }

test "overdue sites go first by their gap, then retries, then the best chance for the time" {
  standings = [
    stop("sure but long", :promising, 6, chance: 0.9),
    stop("retry", :retry_due, 1, chance: 0.01),
    stop("late", :overdue, 1, gap: 50, chance: 0.9),
    stop("quick", :promising, 2, chance: 0.4),
    stop("later", :overdue, 9, gap: 80, chance: 0.02),
  ]
  expect ids(plan(standings, 60)) == ["later", "late", "retry", "quick", "sure but long"]
}

test "a site that doesn't fit is passed over for one that does, to the last minute" {
  standings = [
    stop("a", :overdue, 6, gap: 90),
    stop("b", :overdue, 5, gap: 80),
    stop("c", :promising, 4),
  ]
  expect ids(plan(standings, 10)) == ["a", "c"]
  expect ids(plan(standings, 11)) == ["a", "b"]
}

test "spare time isn't padded out" {
  expect plan([stop("a", :unlikely, 1), stop("b", :waiting, 1), stop("c", :gone, 1)], 60).is_empty()
  expect plan([], 60).is_empty()
}

test "a visit that wasn't planned takes its time out of the evening" {
  detour = Standing { ..stop("detour", :unlikely, 4), is_done: true }
  expect ids(plan([detour, stop("a", :promising, 5), stop("b", :promising, 5)], 10))
    == ["a", "detour"]
}

test "working through the round in any order leaves it as it was" (
  sites: List<(Status, Minutes, u8, Bool)>,
  evening: Evening,
) {
  var standings = List<Standing>()
  for i, (status, minutes, age, _) in sites {
    standings.push(stop("{i}", status, minutes, gap: age, chance: F64(age) / 255.0))
  }

  planned = ids(plan(standings, evening))
  expect Set.of(planned).size == planned.size
  for i, (_, _, _, is_visited) in sites {
    standings[i].is_done = is_visited and planned.has("{i}")
    expect ids(plan(standings, evening)) == planned
  }
}
