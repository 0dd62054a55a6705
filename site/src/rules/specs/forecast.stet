// What forecast.stet's claims mean, and how its first round compares with the real one.
part of forecast

spec fn averages_all_but_the_gone(
  line: [Reading],
  profiles: [Profile],
  today: Day,
  to: Day,
) -> Bool {
  traces = profiles.map(profile => trace_ahead(profile, today))
  (every reading in line { today <= reading.day <= to and reading.is_average_of(traces) })
    and every day in today..=to {
      (freshness.sites_counted(traces, day) == 0 or line.any(reading => reading.day == day))
        and every i, trace in traces {
          trace.counts_on(day) == (profiles[i].standing.status != :gone)
            and trace.importance == profiles[i].site.importance
        }
    }
}

spec fn differ_only_in_visits(imagined: [Profile], real: [Profile]) -> Bool {
  imagined.size == real.size
    and every i, one in imagined { identical(one, Profile { ..real[i], past: one.past }) }
}

// The forecast starts from the round that the keeper is really shown. A site that he has visited
// today is done in both, and any other has the same standing.
pub proof fn starts_from_tonight(known: Profile, today: Day, settings: Settings) {
  require known.is_as_of(today)

  claim if standing_at_start_of(today, known, settings) returns imagined
      and standing.at_start_of(today, known.site, settings.max_gap) returns real {
    imagined.is_done == real.is_done and (real.is_done or identical(imagined, real))
  }

  history.cut_short_twice(known.site.history, today)
}
