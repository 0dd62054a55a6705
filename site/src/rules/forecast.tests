// A site with one look is taken to change every 30 days, so after n days it's e^(-n/30) fresh.
import ./histories { site_with }
import ./history { Outcome }
import ./site { Site }
import ./stories {
  Stories, book_of, percents, plain_weight, plainly_gone_by, plainly_seen_on, profiles_on,
}

test "the forecast takes one site a night when that's all that fits" {
  sites = [site_with("a", [(0, :same)], minutes: 5), site_with("b", [(10, :same)], minutes: 5)]
  expect percents(with_rounds(profiles_on(30, sites), Settings { evening: 5 }, 30, 32))
    == "75.7 98.4 95.1"
}

// With forty looks that found nothing, the site is far too slow to be worth a visit.
test "the forecast's rounds keep to a site's own gap" {
  slow = site_with("slow", List.filled_by(41, i => (10 * i, Outcome.same)))
  seen_on = [slow, Site { ..slow, own_gap: 7 }].map(
    site => with_rounds(profiles_on(400, [site]), Settings {}, 400, 420)
      .filter(reading => reading.fresh == 1.0)
      .map(reading => Int(reading.day))
  )
  expect seen_on[0] == [400] and seen_on[1] == [400, 408, 416]
}

test "the forecast's rounds leave out a site until the day it's put off to, or it's overdue" {
  moss = Site { ..site_with("moss", [(0, :same)]), put_off_until: 27 }
  first_seen = [moss, Site { ..moss, own_gap: 22 }].map(
    site => with_rounds(profiles_on(20, [site]), Settings {}, 20, 34)
      .first_where(reading => reading.fresh == 1.0)?.day
  )
  expect first_seen[0] == 27 and first_seen[1] == 23
}

test "the forecast doesn't spend tonight's time twice, or count on a site that won't load" {
  sites = [site_with("a", [(0, :same)], minutes: 5), site_with("b", [(30, :same)], minutes: 5)]
  expect percents(with_rounds(profiles_on(30, sites), Settings { evening: 5 }, 30, 30)) == "68.4"

  down = [site_with("down", [(0, :same), (29, :failed)])]
  expect percents(with_rounds(profiles_on(30, down), Settings {}, 30, 31)) == "36.8 35.6"
}

test "both forecast lines leave out a site that went today, and count one that's dated ahead" {
  lost = site_with("lost", [(9, :failed), (16, :failed), (23, :failed), (30, :failed)])
  early = Site { ..site_with("early", [], minutes: 60), added: 31 }
  profiles = profiles_on(30, [lost, early, site_with("moss", [(30, :same)])])
  expect percents(without_rounds(profiles, 30, 31)) == "50.0 48.4"
  expect percents(with_rounds(profiles, Settings {}, 30, 31)) == "50.0 48.4"
}

test "where every site loads, the rounds never forecast less than stopping does" (
  stories: Stories,
  settings: Settings,
) {
  profiles = profiles_on(60, book_of(stories, without_failures: true))
  (if_kept, if_stopped) =
    (with_rounds(profiles, settings, 60, 67), without_rounds(profiles, 60, 67))
  expect if_kept.map(reading => reading.day) == if_stopped.map(reading => reading.day)
  for i, reading in if_kept { expect reading.fresh >= if_stopped[i].fresh }
}

// At best, the rounds keep every site that loads quite fresh. They can do nothing for the others.
test "the forecast averages over the sites that aren't gone today, whatever becomes of them" (
  stories: Stories,
  settings: Settings,
) {
  profiles = profiles_on(60, book_of(stories))
  living = profiles.filter(one => not plainly_gone_by(60, one.past.visits))
  if_kept = with_rounds(profiles, settings, 60, 90)
  expect if_kept.size == if living.is_empty() { 0 } else { 31 }
  var whole = 0.0
  for one in living { whole += plain_weight(one.site) }
  for reading in if_kept {
    var least = 0.0, most = 0.0
    for one in living {
      seen = one.past.visits.last_where(visit => plainly_seen_on(visit.day, one.past.visits))
      unvisited =
        seen.map(it => (-one.pace.updates_a_day * F64(reading.day - it.day)).exp()) else 0.0
      least += unvisited * plain_weight(one.site) / whole
      most += (if one.outage is none { 1.0 } else { unvisited }) * plain_weight(one.site) / whole
    }

    expect least - 1.0e-12 <= reading.fresh <= most + 1.0e-12
  }
}
