// How fresh the index probably is: the share of its sites that haven't changed since they were
// seen, with each weighted by its importance.
import big
import ./history { Day, Visit }
import ./outage
import ./pace { Pace }
import ./profile { Profile }
import ./round
import ./site { Importance, Settings, Site }
import ./standing { Chance, Standing }

part lemmas/freshness

pub data Reading { day: Day, fresh: Chance }

// All that the chart takes from a site. Its moves and failures only affect which days it counts on.
data Trace { first_day: Day, gone_on: Day?, looks: List<Visit>, pace: Pace, importance: Importance }

fn trace_of(profile: Profile) -> Trace {
  // The chart never drops a site that hasn't been called gone.
  claim result.gone_on == outage.day_gone(profile.past)

  // Past days use today's weights.
  claim result.importance == profile.site.importance

  Trace {
    first_day: profile.site.first_day(),
    gone_on: outage.day_gone(profile.past),
    looks: profile.past.looks(),
    pace: profile.pace,
    importance: profile.site.importance,
  }
}

// The freshness at the end of each day, leaving out any day on which the book had no sites. A site
// counts from its first day until it's called gone, and is stale until it has been seen.
pub fn readings(profiles: [Profile], from: Day, to: Day) -> List<Reading> {
  claim every reading in result {
    from <= reading.day <= to and reading.is_average_of(profiles.map(trace_of))
  }

  claim every i in 1..result.size { result[i - 1].day < result[i].day }
  claim every day in from..=to {
    sites_counted(profiles.map(trace_of), day) == 0 or result.any(reading => reading.day == day)
  }

  readings_of(profiles.map(trace_of), from, to)
}

fn readings_of(traces: [Trace], from: Day, to: Day) -> List<Reading> {
  claim every reading in result { from <= reading.day <= to and reading.is_average_of(traces) }
  claim every i in 1..result.size { result[i - 1].day < result[i].day }
  claim every day in from..=to {
    sites_counted(traces, day) == 0 or result.any(reading => reading.day == day)
  }

  var found = List<Reading>()
  for day in from..to + 1 {
    if reading_on(day, traces) is some(reading) { found.push(reading) }
  }

  found
}

fn reading_on(day: Day, traces: [Trace]) -> Reading? {
  claim (result is none) == (sites_counted(traces, day) == 0)
  claim if result is some(reading) { reading.day == day and reading.is_average_of(traces) }

  var fresh = 0.0, weight = 0
  for at, trace in traces {
    invariant identical(fresh, fresh_sites(traces[..at], day))

    if not trace.counts_on(day) { continue }
    weight += trace.importance.weight
    if latest_by(day, trace.looks) is some(seen) {
      fresh += F64(trace.importance.weight) * (1.0 - trace.pace.chance_of_change(day - seen))
    }
  }

  if weight == 0 { return none }
  Reading { day, fresh: fresh / F64(weight) }
}

fn Trace.counts_on(self, day: Int) -> Bool {
  claim result == (@first_day <= day and not @is_gone_by(day))

  @first_day <= day and day < (@gone_on else (day + 1))
}

fn latest_by(day: Day, looks: [Visit]) -> Day? {
  claim if looks.sorted((a, b) => a.day < b.day) {
    result == looks.last_where(look => look.day <= day)?.day
  }

  looks[..looks.partition_point(look => look.day <= day)].last()?.day
}

spec fn Trace.is_gone_by(self, day: Int) -> Bool { @gone_on is some(gone_on) and gone_on <= day }

spec fn Reading.is_average_of(self, traces: [Trace]) -> Bool {
  weight = weight_counted(traces, @day)
  0 < weight <= (1 << 53) and identical(@fresh, fresh_sites(traces, @day) / F64(weight))
}

spec fn weight_counted(traces: [Trace], day: Int) -> Int {
  traces.sum(trace => if trace.first_day <= day and not trace.is_gone_by(day) {
    trace.importance.weight
  } else {
    0
  })
}

spec fn sites_counted(traces: [Trace], day: Int) -> Int {
  traces.count(trace => trace.first_day <= day and not trace.is_gone_by(day))
}

spec fn fresh_sites(traces: [Trace], day: Day) -> F64 {
  trace = traces.last() else return 0.0
  others = fresh_sites(traces[..traces.size - 1], day)
  if trace.first_day <= day
      and not trace.is_gone_by(day)
      and latest_by(day, trace.looks) is some(seen) {
    others + F64(trace.importance.weight) * (1.0 - trace.pace.chance_of_change(day - seen))
  } else {
    others
  }
}

// Moves and failures never lift the chart on any day, unless they change which sites are gone by
// then. One that's dated before its site was added can lower it, since the site counts for longer.
pub proof fn moves_and_failures_never_lift_the_chart(
  tried: [Profile],
  untried: [Profile],
  today: Day,
  from: Day,
  to: Day,
) {
  require tried.size == untried.size
  require every i in 0..tried.size {
    tried[i].is_as_of(today)
      and untried[i].is_as_of(today)
      and tried[i].site.importance == untried[i].site.importance
      and tried[i].site.has_only_moves_and_failures_more_than(untried[i].site)
  }

  claim if readings(tried, from, to) returns chart and readings(untried, from, to) returns other {
    every reading in chart {
      every without in other {
        if reading.day == without.day and every i in 0..tried.size {
          trace_of(tried[i]).is_gone_by(reading.day) == trace_of(untried[i]).is_gone_by(reading.day)
        } {
          reading.fresh <= without.fresh
        }
      }
    }
  }

  if readings(tried, from, to) returns chart and readings(untried, from, to) returns other {
    prove every i in 0..tried.size {
      trace_of(tried[i]).may_start_before(trace_of(untried[i]))
    } by {
      moves_and_failures_only_lengthen_a_trace(tried[i], untried[i], today)
    }

    prove every reading in chart {
      every without in other {
        if reading.day == without.day and every i in 0..tried.size {
          trace_of(tried[i]).is_gone_by(reading.day) == trace_of(untried[i]).is_gone_by(reading.day)
        } {
          reading.fresh <= without.fresh
        }
      }
    } by {
      longer_traces_are_no_fresher(tried.map(trace_of), untried.map(trace_of), reading, without)
    }
  }
}

// Putting any number of sites off changes no reading, for today or for any day before.
pub proof fn putting_off_leaves_the_chart_alone(
  before: [Profile],
  after: [Profile],
  today: Day,
  from: Day,
  to: Day,
) {
  require before.size == after.size
  require every i in 0..before.size {
    before[i].is_as_of(today) and after[i].is_as_of(today) and identical(after[i].site, Site {
      ..before[i].site,
      put_off_until: after[i].site.put_off_until,
    })
  }

  claim if readings(before, from, to) returns chart and readings(after, from, to) returns other {
    identical(chart, other)
  }
}

pub fn on(day: Day, profiles: [Profile]) -> F64? { readings(profiles, day, day).first()?.fresh }

// The freshness to expect with no more visits than these profiles have. Every day's is an average
// over the sites that aren't gone today, so giving up on one later doesn't lift it.
pub fn readings_ahead(profiles: [Profile], today: Day, to: Day) -> List<Reading> {
  claim averages_all_but_the_gone(result, profiles, today, to)

  readings_of(profiles.map(profile => trace_ahead(profile, today)), today, to)
}

spec fn averages_all_but_the_gone(
  line: [Reading],
  profiles: [Profile],
  today: Day,
  to: Day,
) -> Bool {
  traces = profiles.map(profile => trace_ahead(profile, today))
  (every reading in line { today <= reading.day <= to and reading.is_average_of(traces) })
    and every day in today..=to {
      (sites_counted(traces, day) == 0 or line.any(reading => reading.day == day))
        and every i, trace in traces {
          trace.counts_on(day) == (profiles[i].standing.status != :gone)
            and trace.importance == profiles[i].site.importance
        }
    }
}

fn trace_ahead(profile: Profile, today: Day) -> Trace {
  Trace {
    first_day: today,
    gone_on: if profile.standing.status is :gone { today } else { none },
    looks: profile.past.looks(),
    pace: profile.pace,
    importance: profile.site.importance,
  }
}

// The freshness to expect if the keeper finishes tonight's round and takes every one after it.
pub fn forecast(profiles: [Profile], settings: Settings, today: Day, to: Day) -> List<Reading> {
  claim if after_rounds(profiles, settings, today, to) returns imagined {
    averages_all_but_the_gone(result, imagined, today, to)
  }

  readings_ahead(after_rounds(profiles, settings, today, to), today, to)
}

// Each site keeps the pace that it has now, and one that won't load stays that way.
fn after_rounds(profiles: [Profile], settings: Settings, today: Day, to: Day) -> List<Profile> {
  // Only their visits are imagined, so both of the forecast's lines count the same sites.
  claim differ_only_in_visits(result, profiles)

  var imagined = profiles.map(profile => copy profile)
  for day in today..=to {
    standings = imagined.map(profile => standing_at_start_of(day, profile, settings))
    stops = round.plan(standings, settings.evening, settings.aim)
    to_visit = Set.of(stops.filter(stop => not stop.is_done).map(stop => stop.id))
    for edit profile in imagined {
      if not to_visit.has(profile.site.id) { continue }
      profile.past.log(Visit { day, outcome: if profile.outage is none { :same } else { :failed } })
    }
  }

  imagined
}

spec fn differ_only_in_visits(imagined: [Profile], real: [Profile]) -> Bool {
  imagined.size == real.size
    and every i, one in imagined { identical(one, Profile { ..real[i], past: one.past }) }
}

fn standing_at_start_of(day: Day, profile: Profile, settings: Settings) -> Standing {
  claim result.follows_from(
    profile.site,
    profile.past.at_start_of(day),
    profile.pace,
    day,
    settings.max_gap,
  )
  claim result.is_done == profile.past.has_visit_on(day)

  standing.at_start_with(profile.past, profile.pace, day, profile.site, settings.max_gap)
}

// The forecast starts from the round that the keeper is really shown. A site that he has visited
// today is done in both, and any other has the same standing.
pub proof fn forecast_starts_from_tonight(known: Profile, today: Day, settings: Settings) {
  require known.is_as_of(today)

  claim if standing_at_start_of(today, known, settings) returns imagined
      and standing.at_start_of(today, known.site, settings.max_gap) returns real {
    imagined.is_done == real.is_done and (real.is_done or identical(imagined, real))
  }

  history.cut_short_twice(known.site.history, today)
}

// The least that it takes each day, on average, to see every site within its maximum gap.
pub fn minutes_to_keep_up(profiles: [Profile], settings: Settings) -> Int {
  var minutes_by_gap = Map<Int, Int>()
  for profile in profiles {
    if profile.standing.status is :gone { continue }
    minutes_by_gap.get_or_insert(profile.site.max_gap(settings.max_gap), 0) += profile.site.minutes
  }

  // The sum is kept as an exact fraction, or a rounding error could add a whole minute.
  var minutes = big.Integer.from_int(0), days = big.Integer.from_int(1)
  for gap, total in minutes_by_gap {
    minutes = minutes.mul_int(gap).add(days.mul_int(total))
    days = days.mul_int(gap)
  }

  minutes.div_rounded(days, :ceiling)?.to_int() else panic("no gap is less than a week")
}
