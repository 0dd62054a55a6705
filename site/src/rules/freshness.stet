// How fresh the index probably is: the share of its sites that haven't changed since they were
// seen.
import ./history { Day, Visit }
import ./outage
import ./profile { Profile }
import ./round
import ./site { Settings }
import ./standing { Standing }

pub data Reading { day: Day, fresh: F64 }

// The freshness at the end of each day, leaving out any day on which the book had no sites. A site
// counts from its first day until it's called gone, and is stale until it has been seen.
pub fn readings(profiles: [Profile], from: Day, to: Day) -> List<Reading> {
  var totals = List.filled(to - from + 1, (0.0, 0))
  for profile in profiles {
    looks = profile.past.looks()
    gone_on: Int = outage.day_gone(profile.past) else (to + 1)
    for day in max(from, profile.site.first_day())..min(gone_on, to + 1) {
      totals[day - from].0 += chance_of_fresh(profile, looks, day)
      totals[day - from].1 += 1
    }
  }

  var found = List<Reading>()
  for offset, (fresh_sites, sites) in totals {
    if sites > 0 {
      found.push(Reading { day: from + offset, fresh: fresh_sites / F64(sites) })
    }
  }

  found
}

fn chance_of_fresh(profile: Profile, looks: [Visit], day: Int) -> F64 {
  latest = looks[..looks.partition_point(look => look.day <= day)].last() else return 0.0
  1.0 - profile.pace.chance_of_change(day - latest.day)
}

pub fn on(day: Day, profiles: [Profile]) -> F64? { readings(profiles, day, day).first()?.fresh }

// The freshness to expect if the keeper finishes tonight's round and takes every one after it.
// Each site keeps the pace that it has now, and one that won't load stays that way.
pub fn forecast(profiles: [Profile], settings: Settings, today: Day, to: Day) -> List<Reading> {
  var imagined = profiles.map(profile => copy profile)
  for day in today..=to {
    standings = imagined.map(profile => standing_at_start_of(day, profile, settings))
    stops = round.plan(standings, settings.evening)
    to_visit = Set.of(stops.filter(stop => not stop.is_done).map(stop => stop.id))
    for edit profile in imagined {
      if not to_visit.has(profile.site.id) { continue }
      profile.past.log(Visit { day, outcome: if profile.outage is none { :same } else { :failed } })
    }
  }

  readings(imagined, today, to)
}

fn standing_at_start_of(day: Day, profile: Profile, settings: Settings) -> Standing {
  claim result.follows_from(
    profile.site,
    profile.past.through(day - 1),
    profile.pace,
    day,
    settings.max_gap,
  )
  claim result.is_done == profile.past.visits.any(visit => visit.day == day)

  standing.at_start_with(profile.past, profile.pace, day, profile.site, settings.max_gap)
}

// The forecast starts from the round that the keeper is really shown. A site that he has visited
// today is done in both, and any other has the same standing.
pub proof fn forecast_starts_from_tonight(known: Profile, today: Day, settings: Settings) {
  require known.is_as_of(today)

  claim if standing_at_start_of(today, known, settings) returns imagined
      and standing.at_start_of(today, known.site, settings.max_gap) returns real {
    imagined.is_done == real.is_done and (real.is_done or identical(imagined, real))
  }

  history.cut_short_twice(known.site.history, today)
}

// The least that it takes each day, on average, to see every site within the maximum gap.
pub fn minutes_to_keep_up(profiles: [Profile], settings: Settings) -> Int {
  living = profiles.filter(profile => profile.standing.status != :gone)
  living.sum(profile => Int(profile.site.minutes)).ceil_div(settings.max_gap)
}
