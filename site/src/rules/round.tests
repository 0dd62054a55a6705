import ./site { Importance, Minutes }
import ./standing { Status }

fn stop(id: Str, status: Status, minutes: Minutes, gap: Int = 1, chance: F64 = 0.5) -> Standing {
  Standing { id, minutes, importance: :ordinary, status, gap, max_gap: 45, chance, worth: 1.0 }
}

fn ids(stops: [Standing]) -> List<Text> { stops.map(one => one.id) }

test "overdue sites go first by their gap, then retries, then the best chance for the time" {
  standings = [
    stop("sure but long", :promising, 6, chance: 0.9),
    stop("retry", :retry_due, 1, chance: 0.01),
    stop("late", :overdue, 1, gap: 50, chance: 0.9),
    stop("quick", :promising, 2, chance: 0.4),
    stop("later", :overdue, 9, gap: 80, chance: 0.02),
  ]
  expect ids(plan(standings, 60, :changes)) == ["later", "late", "retry", "quick", "sure but long"]
}

test "the aim says whether worth or chance counts, among retries too" {
  status = each(Status.retry_due, Status.promising)
  standings = [
    Standing { ..stop("busy", status, 3, chance: 0.9), worth: 0.5 },
    Standing { ..stop("slow", status, 3, chance: 0.3), worth: 20.0 },
    Standing { ..stop("slower", status, 3, chance: 0.2), worth: 40.0 },
    Standing { ..stop("long", status, 30, chance: 0.8), worth: 50.0 },
  ]
  expect ids(plan(standings, 60, :freshness)) == ["slower", "slow", "long", "busy"]
  expect ids(plan(standings, 60, :changes)) == ["busy", "slow", "slower", "long"]
}

test "a site that doesn't fit is passed over for one that does, to the last minute" {
  standings = [
    stop("a", :overdue, 6, gap: 90),
    stop("b", :overdue, 5, gap: 80),
    stop("c", :promising, 4),
  ]
  expect ids(plan(standings, 10, :changes)) == ["a", "c"]
  expect ids(plan(standings, 11, :changes)) == ["a", "b"]
}

test "spare time isn't padded out" {
  expect plan(
    [stop("a", :unlikely, 1), stop("b", :waiting, 1), stop("c", :gone, 1)],
    60,
    each(Aim.all),
  ).is_empty()
  expect plan([], 60, :changes).is_empty()
}

test "a visit that wasn't planned takes its time out of the evening" {
  detour = Standing { ..stop("detour", :unlikely, 4), is_done: true }
  expect ids(plan([detour, stop("a", :promising, 5), stop("b", :promising, 5)], 10, :changes))
    == ["a", "detour"]
}

test "working through the round in any order leaves it as it was" (
  sites: List<(Status, Minutes, u8, Bool)>,
  evening: Evening,
  aim: Aim,
) {
  var standings = List<Standing>()
  for i, (status, minutes, age, _) in sites {
    one = stop("{i}", status, minutes, gap: age, chance: F64(age) / 255.0)
    standings.push(Standing { ..one, worth: F64(age % 40) })
  }

  planned = ids(plan(standings, evening, aim))
  expect Set.of(planned).size == planned.size
  for i, (_, _, _, is_visited) in sites {
    standings[i].is_done = is_visited and planned.has("{i}")
    expect ids(plan(standings, evening, aim)) == planned
  }
}

fn rated(importance: Importance, one: Standing) -> Standing { Standing { ..one, importance } }

test "a favorite at nine minutes ties with an ordinary site at three, and a minor one at one" (
  thousandths: u16,
  aim: Aim,
) {
  score = F64(thousandths % 1000) / 999.0
  standings = [
    rated(:minor, stop("minor", :promising, 1)),
    stop("ordinary", :promising, 3),
    stop("also ordinary", :promising, 3),
    rated(:favorite, stop("favorite", :promising, 9)),
  ].map(one => Standing { ..one, chance: score, worth: score * 30.0 })
  expect ids(plan(standings, 60, aim)) == ["favorite", "ordinary", "also ordinary", "minor"]
}

test "importance only breaks ties among overdue sites, and never jumps a status" {
  standings = [
    rated(:favorite, stop("promising", :promising, 1, chance: 1.0)),
    rated(:minor, stop("retry", :retry_due, 9, chance: 0.01)),
    stop("late", :overdue, 1, gap: 50),
    rated(:favorite, stop("as late", :overdue, 9, gap: 50)),
    rated(:minor, stop("later", :overdue, 9, gap: 51)),
  ]
  expect ids(plan(standings, 60, each(Aim.all)))
    == ["later", "as late", "late", "retry", "promising"]
}

test "a site that's made more important is never dropped, or moved later" (
  sites: List<(Status, Importance, u8, u8)>,
  evening: Evening,
  aim: Aim,
) {
  var standings = List<Standing>()
  for i, (status, importance, luck, age) in sites {
    one = stop("{i}", status, 1 + luck % 9, gap: 46 + age % 4, chance: F64(age % 10) / 9.0)
    standings.push(Standing { ..one, importance, worth: F64(age % 7), is_done: luck > 230 })
  }

  before = ids(plan(standings, evening, aim))
  for i, one in standings {
    position = before.find(one.id) else continue
    for importance in Importance.all[..Int(one.importance)] {
      var raised = copy standings
      raised[i].importance = importance
      expect ids(plan(raised, evening, aim)).find(one.id) is some(now) and now <= position
    }
  }
}

fn put_off(one: Standing) -> Standing { Standing { ..one, is_put_off: true } }

test "a site that's put off gives up its minutes, unless it's overdue or has been visited" {
  others = [stop("b", :promising, 3), stop("c", :promising, 3)]
  first = put_off(stop("a", each(Status.retry_due, Status.promising), 4, chance: 1.0))
  expect ids(plan([first] + others, 6, :changes)) == ["b", "c"]
  expect ids(plan([Standing { ..first, status: :overdue }] + others, 7, :changes)) == ["a", "b"]
  expect ids(plan([Standing { ..first, is_done: true }] + others, 7, :changes)) == ["a", "b"]
}

test "the round is what it would be if the sites that sit it out weren't in the book" (
  sites: List<(Status, u8, Bool)>,
  evening: Evening,
  aim: Aim,
) {
  var standings = List<Standing>(), others = List<Standing>()
  for i, (status, luck, is_put_off) in sites {
    one = Standing {
      ..stop("{i}", status, 1 + luck % 9, gap: luck, chance: F64(luck) / 255.0),
      is_done: luck > 230,
    }

    standings.push(Standing { ..one, is_put_off })
    if not is_put_off or one.is_done or status == :overdue { others.push(one) }
  }

  expect ids(plan(standings, evening, aim)) == ids(plan(others, evening, aim))
}
