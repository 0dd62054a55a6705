// Why moves and failures never lift the chart: they add nothing to its sum, only to its weight.
part of freshness

// The traces have the same looks, and any days that this one has before the other's are unseen.
spec fn Trace.may_start_before(self, other: Trace) -> Bool {
  identical(@looks, other.looks)
    and identical(@pace, other.pace)
    and @importance == other.importance
    and @first_day <= other.first_day
    and other.looks.all(look => other.first_day <= look.day)
    and other.looks.sorted((a, b) => a.day < b.day)
}

proof fn moves_and_failures_only_lengthen_a_trace(tried: Profile, untried: Profile, today: Day) {
  require tried.is_as_of(today) and untried.is_as_of(today)
  require tried.site.has_only_moves_and_failures_more_than(untried.site)
  require tried.site.importance == untried.site.importance
  claim if trace_of(tried) returns one and trace_of(untried) returns other {
    one.may_start_before(other)
  }

  history.moves_and_failures_hide_no_looks(tried.site.history, untried.site.history, today)
}

spec fn are_alike_on(day: Day, longer: [Trace], traces: [Trace]) -> Bool {
  longer.size == traces.size and every i in 0..traces.size {
    longer[i].may_start_before(traces[i]) and longer[i].is_gone_by(day) == traces[i].is_gone_by(day)
  }
}

proof fn longer_traces_are_no_fresher(
  longer: [Trace],
  traces: [Trace],
  one: Reading,
  other: Reading,
) {
  require one.day == other.day and are_alike_on(one.day, longer, traces)
  require one.is_average_of(longer) and other.is_average_of(traces)
  claim one.fresh <= other.fresh

  longer_traces_add_nothing(longer, traces, one.day)
  more_sites_share_less(
    fresh_sites(traces, one.day),
    F64(weight_counted(longer, one.day)),
    F64(weight_counted(traces, one.day)),
  )
}

proof fn more_sites_share_less(fresh: F64, more: F64, fewer: F64) {
  require 1.0 <= fewer <= more <= 1.0e17
  require fresh / fewer >= 0.0 and fresh / more >= 0.0
  claim fresh / more <= fresh / fewer
}

proof fn longer_traces_add_nothing(longer: [Trace], traces: [Trace], day: Day) {
  require are_alike_on(day, longer, traces)
  claim identical(fresh_sites(longer, day), fresh_sites(traces, day))
  claim weight_counted(longer, day) >= weight_counted(traces, day)

  if traces.size > 0 {
    longer_traces_add_nothing(longer[..longer.size - 1], traces[..traces.size - 1], day)
  }
}
