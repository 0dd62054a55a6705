// How fresh the index is likely to be in the days ahead, with the keeper's rounds and without.
import ./freshness { Reading, Trace }
import ./history { Day, Visit }
import ./profile { Profile }
import ./round
import ./site { Settings }
import ./standing { Standing }

part specs/forecast

// The freshness to expect if the keeper finishes tonight's round and takes every one after it.
pub fn with_rounds(profiles: [Profile], settings: Settings, today: Day, to: Day) -> List<Reading> {
  claim if after_rounds(profiles, settings, today, to) returns imagined {
    averages_all_but_the_gone(result, imagined, today, to)
  }

  without_rounds(after_rounds(profiles, settings, today, to), today, to)
}

// The freshness to expect with no more visits than these profiles have. Every day's is an average
// over the sites that aren't gone today, so giving up on one later doesn't lift it.
pub fn without_rounds(profiles: [Profile], today: Day, to: Day) -> List<Reading> {
  claim averages_all_but_the_gone(result, profiles, today, to)

  freshness.readings_of(profiles.map(profile => trace_ahead(profile, today)), today, to)
}

// Each site keeps the pace that it has now, and one that won't load stays that way.
fn after_rounds(profiles: [Profile], settings: Settings, today: Day, to: Day) -> List<Profile> {
  // Only their visits are imagined, so both of the forecast's lines count the same sites.
  claim differ_only_in_visits(result, profiles)

  var imagined = profiles.map(profile => copy profile)
  for day in today..=to {
    standings = imagined.map(profile => standing_at_start_of(day, profile, settings))
    stops = round.plan(standings, settings.evening, settings.aim)
    to_visit = Set.of(stops.filter(stop => not stop.is_done).map(stop => stop.id))
    for edit profile in imagined {
      if not to_visit.has(profile.site.id) { continue }
      profile.past.log(Visit { day, outcome: if profile.outage is none { :same } else { :failed } })
    }
  }

  imagined
}

fn standing_at_start_of(day: Day, profile: Profile, settings: Settings) -> Standing {
  claim result.follows_from(
    profile.site,
    profile.past.at_start_of(day),
    profile.pace,
    day,
    settings.max_gap,
  )
  claim result.is_done == profile.past.has_visit_on(day)

  standing.at_start_with(profile.past, profile.pace, day, profile.site, settings.max_gap)
}

fn trace_ahead(profile: Profile, today: Day) -> Trace {
  Trace {
    first_day: today,
    gone_on: if profile.standing.status is :gone { today } else { none },
    looks: profile.past.looks(),
    pace: profile.pace,
    importance: profile.site.importance,
  }
}
