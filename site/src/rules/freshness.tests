// A site with one look is taken to change every 30 days, so after n days it's e^(-n/30) fresh.
import ./histories { site_with }
import ./stories {
  Stories, book_of, percents, plain_weight, plainly_gone_by, plainly_seen_on, profiles_on,
}

test "freshness falls through a failed visit and a move" {
  moss = site_with("moss", [(1, :same), (3, :failed), (5, :moved("https://new.example"))])
  expect percents(readings(profiles_on(6, [moss]), 0, 6)) == "0.0 100.0 96.7 93.6 90.5 87.5 84.6"
}

test "a site counts from the day that it's added, and there's no reading before the first" {
  late = Site { ..site_with("late", []), added: 2 }
  found = readings(profiles_on(3, [site_with("moss", [(0, :same)]), late]), -5, 3)
  expect found[0].day == 0 and percents(found) == "100.0 96.7 46.8 45.2"
  expect on(3, []) is none
}

test "a site stops counting on the day that it's called gone" {
  lost = site_with("lost", [(0, :failed), (7, :failed), (14, :failed), (21, :failed)])
  profiles = profiles_on(30, [lost, site_with("moss", [(20, :same)])])
  expect percents(readings(profiles, 20, 21)) == "50.0 96.7"
}

test "a failure that's dated before its site was added only lowers the chart" {
  moss = site_with("moss", [(0, :same)])
  late = Site { ..site_with("late", [(1, :failed)]), added: 2 }
  expect percents(readings(profiles_on(2, [moss, late]), 0, 2)) == "100.0 48.4 46.8"
}

test "the chart agrees with a plain average over the sites" (stories: Stories) {
  profiles = profiles_on(60, book_of(stories, least_wait: each(0, 1)))
  chart = readings(profiles, 0, 60)
  for day in 0..=60 {
    var total = 0.0, sites = 0.0
    for one in profiles {
      visits = one.site.history.visits.filter(visit => visit.day <= 60)
      has_begun = one.site.added <= day or visits.any(visit => visit.day <= day)
      if not has_begun or plainly_gone_by(day, visits) { continue }
      sites += plain_weight(one.site)
      seen = visits.last_where(visit => visit.day <= day and plainly_seen_on(visit.day, visits))
        else continue
      total += plain_weight(one.site) * (-one.pace.updates_a_day * F64(day - seen.day)).exp()
    }

    found = chart.filter(reading => reading.day == day)
    expect found.size == if sites == 0.0 { 0 } else { 1 }
    expect found.all(reading => reading.fresh.is_near(total / sites, 1.0e-12))
  }
}

test "a book in which no site is gone charts no higher than it would without its failures" (
  stories: Stories,
) {
  tried = profiles_on(60, book_of(stories))
  if tried.any(one => one.standing.status == :gone) { return }
  for without in readings(profiles_on(60, book_of(stories, without_failures: true)), 0, 60) {
    expect on(without.day, tried) is some(fresh) and fresh <= without.fresh
  }
}
