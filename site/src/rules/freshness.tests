// A site with one look is taken to change every 30 days, so after n days it's e^(-n/30) fresh.
import ./histories { site_with }
import ./history { Outcome }
import ./site { Importance, MaxGap, Minutes, Site }

fn profiles_on(day: Day, sites: [Site]) -> List<Profile> {
  sites.map(site => profile.of(site, day, 45))
}

fn percents(found: [Reading]) -> Text {
  found.map(reading => (reading.fresh * 100.0).to_fixed(1)).join(" ")
}

test "freshness falls through a failed visit and a move" {
  moss = site_with("moss", [(1, :same), (3, :failed), (5, :moved("https://new.example"))])
  expect percents(readings(profiles_on(6, [moss]), 0, 6)) == "0.0 100.0 96.7 93.6 90.5 87.5 84.6"
}

test "a site counts from the day that it's added, and there's no reading before the first" {
  late = Site { ..site_with("late", []), added: 2 }
  found = readings(profiles_on(3, [site_with("moss", [(0, :same)]), late]), -5, 3)
  expect found[0].day == 0 and percents(found) == "100.0 96.7 46.8 45.2"
  expect on(3, []) is none
}

test "a site stops counting on the day that it's called gone" {
  lost = site_with("lost", [(0, :failed), (7, :failed), (14, :failed), (21, :failed)])
  profiles = profiles_on(30, [lost, site_with("moss", [(20, :same)])])
  expect percents(readings(profiles, 20, 21)) == "50.0 96.7"
  expect minutes_to_keep_up(profiles, Settings { max_gap: 7 }) == 1
}

fn needed_for(sites: [(Minutes, MaxGap?)]) -> Int {
  book = sites.map(((minutes, own_gap)) => Site { ..site_with("a", [], minutes: minutes), own_gap })
  minutes_to_keep_up(profiles_on(0, book), Settings {})
}

test "the time to keep within every gap is rounded up once, and exactly" {
  expect needed_for([]) == 0 and needed_for([(1, 365)]) == 1
  expect needed_for(List.filled(30, (3, none))) == 2
  expect needed_for(List.filled(31, (3, none))) == 3

  // As floats, 9/28 + 9/14 + 2/56 comes to a little over one.
  expect needed_for([(9, 28), (9, 14), (2, 56)]) == 1

  // Every gap at once, each with sites that take as many minutes as it has days.
  var all = List<(Minutes, MaxGap?)>()
  for gap in 7..=365 {
    all.grow_by(gap / 60, (60, gap))
    if gap % 60 > 0 { all.push((gap % 60, gap)) }
  }

  expect needed_for(all) == 359 and needed_for(all + [(1, 365)]) == 360
}

test "the time to keep within every gap agrees with a sum in 360ths" (sites: List<(Minutes, u8)>) {
  gaps: List<MaxGap> = [8, 9, 10, 12, 15, 20, 45, 90, 360]
  expect needed_for(sites.map(((minutes, luck)) => (minutes, some(gaps[luck % 9]))))
    == sites.sum(((minutes, luck)) => minutes * (360 / gaps[luck % 9])).ceil_div(360)
}

test "the forecast takes one site a night when that's all that fits" {
  sites = [site_with("a", [(0, :same)], minutes: 5), site_with("b", [(10, :same)], minutes: 5)]
  expect percents(forecast(profiles_on(30, sites), Settings { evening: 5 }, 30, 32))
    == "75.7 98.4 95.1"
}

// With forty looks that found nothing, the site is far too slow to be worth a visit.
test "the forecast's rounds keep to a site's own gap" {
  slow = site_with("slow", List.filled_by(41, i => (10 * i, Outcome.same)))
  seen_on = [slow, Site { ..slow, own_gap: 7 }].map(
    site => forecast(profiles_on(400, [site]), Settings {}, 400, 420)
      .filter(reading => reading.fresh == 1.0)
      .map(reading => Int(reading.day))
  )
  expect seen_on[0] == [400] and seen_on[1] == [400, 408, 416]
}

test "the forecast's rounds leave out a site until the day it's put off to, or it's overdue" {
  moss = Site { ..site_with("moss", [(0, :same)]), put_off_until: 27 }
  first_seen = [moss, Site { ..moss, own_gap: 22 }].map(
    site => forecast(profiles_on(20, [site]), Settings {}, 20, 34)
      .first_where(reading => reading.fresh == 1.0)?.day
  )
  expect first_seen[0] == 27 and first_seen[1] == 23
}

test "the forecast doesn't spend tonight's time twice, or count on a site that won't load" {
  sites = [site_with("a", [(0, :same)], minutes: 5), site_with("b", [(30, :same)], minutes: 5)]
  expect percents(forecast(profiles_on(30, sites), Settings { evening: 5 }, 30, 30)) == "68.4"

  down = [site_with("down", [(0, :same), (29, :failed)])]
  expect percents(forecast(profiles_on(30, down), Settings {}, 30, 31)) == "36.8 35.6"
}

test "both forecast lines leave out a site that went today, and count one that's dated ahead" {
  lost = site_with("lost", [(9, :failed), (16, :failed), (23, :failed), (30, :failed)])
  early = Site { ..site_with("early", [], minutes: 60), added: 31 }
  profiles = profiles_on(30, [lost, early, site_with("moss", [(30, :same)])])
  expect percents(readings_ahead(profiles, 30, 31)) == "50.0 48.4"
  expect percents(forecast(profiles, Settings {}, 30, 31)) == "50.0 48.4"
}

test "a failure that's dated before its site was added only lowers the chart" {
  moss = site_with("moss", [(0, :same)])
  late = Site { ..site_with("late", [(1, :failed)]), added: 2 }
  expect percents(readings(profiles_on(2, [moss, late]), 0, 2)) == "100.0 48.4 46.8"
}

// Each site has the day that it was added, its importance, and the wait before each visit with what
// that found.
type Story = (u8, Importance, List<(u8, u8)>)
type Stories = List<Story> where it.size <= 4

fn book_of(stories: [Story], without_failures: Bool = false, least_wait: Int = 1) -> List<Site> {
  outcomes: List<Outcome> = [
    :failed, :failed, :failed, :same, :changed, :moved("https://new.example"), :last_read,
  ]
  var sites = List<Site>()
  for i, (added, importance, waits) in stories {
    var day = 0, visits = List<(Int, Outcome)>()
    for (wait, luck) in waits {
      day += least_wait + wait % 12
      if not (without_failures and luck % 7 < 3) { visits.push((day, outcomes[luck % 7])) }
    }

    sites.push(Site { ..site_with("site-{i}", visits), added: added % 20, importance })
  }

  sites
}

// Whether the failures that the history ends with had made four weekly strikes by that day.
fn plainly_gone_by(day: Int, visits: [Visit]) -> Bool {
  var strikes = List<Int>()
  for visit in visits {
    if visit.outcome != :failed {
      strikes.clear()
    } else if strikes.all(strike => visit.day >= strike + 7) {
      strikes.push(visit.day)
    }
  }

  strikes.count(strike => strike <= day) >= 4
}

fn plainly_seen_on(day: Int, visits: [Visit]) -> Bool {
  visits.any(visit => visit.day == day and visit.outcome is (:same | :changed | :last_read))
}

fn plain_weight(site: Site) -> F64 {
  match site.importance {
    :favorite => 3.0
    :ordinary => 1.0
    :minor => 1.0 / 3.0
  }
}

test "the chart agrees with a plain average over the sites" (stories: Stories) {
  profiles = profiles_on(60, book_of(stories, least_wait: each(0, 1)))
  chart = readings(profiles, 0, 60)
  for day in 0..=60 {
    var total = 0.0, sites = 0.0
    for one in profiles {
      visits = one.site.history.visits.filter(visit => visit.day <= 60)
      has_begun = one.site.added <= day or visits.any(visit => visit.day <= day)
      if not has_begun or plainly_gone_by(day, visits) { continue }
      sites += plain_weight(one.site)
      seen = visits.last_where(visit => visit.day <= day and plainly_seen_on(visit.day, visits))
        else continue
      total += plain_weight(one.site) * (-one.pace.updates_a_day * F64(day - seen.day)).exp()
    }

    found = chart.filter(reading => reading.day == day)
    expect found.size == if sites == 0.0 { 0 } else { 1 }
    expect found.all(reading => reading.fresh.is_near(total / sites, 1.0e-12))
  }
}

test "a book in which no site is gone charts no higher than it would without its failures" (
  stories: Stories,
) {
  tried = profiles_on(60, book_of(stories))
  if tried.any(one => one.standing.status == :gone) { return }
  for without in readings(profiles_on(60, book_of(stories, without_failures: true)), 0, 60) {
    expect on(without.day, tried) is some(fresh) and fresh <= without.fresh
  }
}

test "where every site loads, the rounds never forecast less than stopping does" (
  stories: Stories,
  settings: Settings,
) {
  profiles = profiles_on(60, book_of(stories, without_failures: true))
  (if_kept, if_stopped) = (forecast(profiles, settings, 60, 67), readings_ahead(profiles, 60, 67))
  expect if_kept.map(reading => reading.day) == if_stopped.map(reading => reading.day)
  for i, reading in if_kept { expect reading.fresh >= if_stopped[i].fresh }
}

// At best, the rounds keep every site that loads quite fresh. They can do nothing for the others.
test "the forecast averages over the sites that aren't gone today, whatever becomes of them" (
  stories: Stories,
  settings: Settings,
) {
  profiles = profiles_on(60, book_of(stories))
  living = profiles.filter(one => not plainly_gone_by(60, one.past.visits))
  if_kept = forecast(profiles, settings, 60, 90)
  expect if_kept.size == if living.is_empty() { 0 } else { 31 }
  var whole = 0.0
  for one in living { whole += plain_weight(one.site) }
  for reading in if_kept {
    var least = 0.0, most = 0.0
    for one in living {
      seen = one.past.visits.last_where(visit => plainly_seen_on(visit.day, one.past.visits))
      unvisited =
        seen.map(it => (-one.pace.updates_a_day * F64(reading.day - it.day)).exp()) else 0.0
      least += unvisited * plain_weight(one.site) / whole
      most += (if one.outage is none { 1.0 } else { unvisited }) * plain_weight(one.site) / whole
    }

    expect least - 1.0e-12 <= reading.fresh <= most + 1.0e-12
  }
}
