// What freshness.stet's claims mean, and what's proved of two charts.
part of freshness

pub spec fn Reading.is_average_of(self, traces: [Trace]) -> Bool {
  weight = weight_counted(traces, @day)
  0 < weight <= (1 << 53) and identical(@fresh, fresh_sites(traces, @day) / F64(weight))
}

spec fn Trace.is_gone_by(self, day: Int) -> Bool { @gone_on is some(gone_on) and gone_on <= day }

spec fn weight_counted(traces: [Trace], day: Int) -> Int {
  traces.sum(trace => if trace.first_day <= day and not trace.is_gone_by(day) {
    trace.importance.weight
  } else {
    0
  })
}

pub spec fn sites_counted(traces: [Trace], day: Int) -> Int {
  traces.count(trace => trace.first_day <= day and not trace.is_gone_by(day))
}

spec fn fresh_sites(traces: [Trace], day: Day) -> F64 {
  trace = traces.last() else return 0.0
  others = fresh_sites(traces[..traces.size - 1], day)
  if trace.first_day <= day
      and not trace.is_gone_by(day)
      and latest_by(day, trace.looks) is some(seen) {
    others + F64(trace.importance.weight) * (1.0 - trace.pace.chance_of_change(day - seen))
  } else {
    others
  }
}

// Moves and failures never lift the chart on any day, unless they change which sites are gone by
// then. One that's dated before its site was added can lower it, since the site counts for longer.
pub proof fn moves_and_failures_never_lift_the_chart(
  tried: [Profile],
  untried: [Profile],
  today: Day,
  from: Day,
  to: Day,
) {
  require tried.size == untried.size
  require every i in 0..tried.size {
    tried[i].is_as_of(today)
      and untried[i].is_as_of(today)
      and tried[i].site.importance == untried[i].site.importance
      and tried[i].site.has_only_moves_and_failures_more_than(untried[i].site)
  }

  claim if readings(tried, from, to) returns chart and readings(untried, from, to) returns other {
    every reading in chart {
      every without in other {
        if reading.day == without.day and every i in 0..tried.size {
          trace_of(tried[i]).is_gone_by(reading.day) == trace_of(untried[i]).is_gone_by(reading.day)
        } {
          reading.fresh <= without.fresh
        }
      }
    }
  }

  if readings(tried, from, to) returns chart and readings(untried, from, to) returns other {
    prove every i in 0..tried.size {
      trace_of(tried[i]).may_start_before(trace_of(untried[i]))
    } by {
      moves_and_failures_only_lengthen_a_trace(tried[i], untried[i], today)
    }

    prove every reading in chart {
      every without in other {
        if reading.day == without.day and every i in 0..tried.size {
          trace_of(tried[i]).is_gone_by(reading.day) == trace_of(untried[i]).is_gone_by(reading.day)
        } {
          reading.fresh <= without.fresh
        }
      }
    } by {
      longer_traces_are_no_fresher(tried.map(trace_of), untried.map(trace_of), reading, without)
    }
  }
}

// Putting any number of sites off changes no reading, for today or for any day before.
pub proof fn putting_off_leaves_the_chart_alone(
  before: [Profile],
  after: [Profile],
  today: Day,
  from: Day,
  to: Day,
) {
  require before.size == after.size
  require every i in 0..before.size {
    before[i].is_as_of(today) and after[i].is_as_of(today) and identical(after[i].site, Site {
      ..before[i].site,
      put_off_until: after[i].site.put_off_until,
    })
  }

  claim if readings(before, from, to) returns chart and readings(after, from, to) returns other {
    identical(chart, other)
  }
}
