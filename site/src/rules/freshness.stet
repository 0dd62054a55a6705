// How fresh the index probably is: the share of its sites that haven't changed since they were
// seen, with each weighted by its importance.
import ./history { Day, Visit }
import ./outage
import ./pace { Pace }
import ./profile { Profile }
import ./site { Importance, Site }
import ./standing { Chance }

part specs/freshness, lemmas/freshness

pub data Reading { day: Day, fresh: Chance }

// All that the chart takes from a site. Its moves and failures only affect which days it counts on.
pub data Trace {
  first_day: Day,
  gone_on: Day?,
  looks: List<Visit>,
  pace: Pace,
  importance: Importance,
}

// The freshness at the end of each day, leaving out any day on which the book had no sites. A site
// counts from its first day until it's called gone, and is stale until it has been seen.
pub fn readings(profiles: [Profile], from: Day, to: Day) -> List<Reading> {
  claim every reading in result {
    from <= reading.day <= to and reading.is_average_of(profiles.map(trace_of))
  }

  claim every i in 1..result.size { result[i - 1].day < result[i].day }
  claim every day in from..=to {
    sites_counted(profiles.map(trace_of), day) == 0 or result.any(reading => reading.day == day)
  }

  readings_of(profiles.map(trace_of), from, to)
}

pub fn on(day: Day, profiles: [Profile]) -> F64? { readings(profiles, day, day).first()?.fresh }

fn trace_of(profile: Profile) -> Trace {
  // The chart never drops a site that hasn't been called gone.
  claim result.gone_on == outage.day_gone(profile.past)

  // Past days use today's weights.
  claim result.importance == profile.site.importance

  Trace {
    first_day: profile.site.first_day(),
    gone_on: outage.day_gone(profile.past),
    looks: profile.past.looks(),
    pace: profile.pace,
    importance: profile.site.importance,
  }
}

// The forecast charts traces of its own.
pub fn readings_of(traces: [Trace], from: Day, to: Day) -> List<Reading> {
  claim every reading in result { from <= reading.day <= to and reading.is_average_of(traces) }
  claim every i in 1..result.size { result[i - 1].day < result[i].day }
  claim every day in from..=to {
    sites_counted(traces, day) == 0 or result.any(reading => reading.day == day)
  }

  var found = List<Reading>()
  for day in from..to + 1 {
    if reading_on(day, traces) is some(reading) { found.push(reading) }
  }

  found
}

fn reading_on(day: Day, traces: [Trace]) -> Reading? {
  claim (result is none) == (sites_counted(traces, day) == 0)
  claim if result is some(reading) { reading.day == day and reading.is_average_of(traces) }

  var fresh = 0.0, weight = 0
  for at, trace in traces {
    invariant identical(fresh, fresh_sites(traces[..at], day))

    if not trace.counts_on(day) { continue }
    weight += trace.importance.weight
    if latest_by(day, trace.looks) is some(seen) {
      fresh += F64(trace.importance.weight) * (1.0 - trace.pace.chance_of_change(day - seen))
    }
  }

  if weight == 0 { return none }
  Reading { day, fresh: fresh / F64(weight) }
}

pub fn Trace.counts_on(self, day: Int) -> Bool {
  claim result == (@first_day <= day and not @is_gone_by(day))

  @first_day <= day and day < (@gone_on else (day + 1))
}

fn latest_by(day: Day, looks: [Visit]) -> Day? {
  claim if looks.sorted((a, b) => a.day < b.day) {
    result == looks.last_where(look => look.day <= day)?.day
  }

  looks[..looks.partition_point(look => look.day <= day)].last()?.day
}
