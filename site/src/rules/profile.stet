// All that's known of a site right now, with today's visits counted.
import ./history { Day, History }
import ./outage { Outage }
import ./pace { Pace, Stretch }
import ./site { MaxGap, Site }
import ./standing { Standing }

pub data Profile {
  site: Site,
  // This leaves out any visits dated after today, which a wrong clock may have made.
  past: History,
  evidence: List<Stretch>,
  pace: Pace,
  outage: Outage?,
  standing: Standing,
}

pub spec fn Profile.is_as_of(self, today: Day) -> Bool {
  identical(@past, @site.history.through(today))
    and identical(@evidence, pace.stretches(@past))
    and identical(@pace, pace.estimate(@evidence))
}

pub fn of(site: Site, today: Day, book_gap: MaxGap) -> Profile {
  claim identical(result.site, site) and result.is_as_of(today)
  claim result.outage == outage.current(result.past)
  claim result.standing.follows_from(site, result.past, result.pace, today, book_gap)

  past = site.history.through(today)
  evidence = pace.stretches(past)
  its_pace = pace.estimate(evidence)
  Profile {
    site,
    past,
    evidence,
    pace: its_pace,
    outage: outage.current(past),
    standing: standing.judge(site, past, its_pace, today, book_gap),
  }
}

// Moves and failures change none of the figures on a site's own page, or in the table of sites.
pub proof fn moves_and_failures_leave_the_figures_alone(
  tried: Site,
  untried: Site,
  today: Day,
  book_gap: MaxGap,
) {
  require tried.has_only_moves_and_failures_more_than(untried)
  claim if of(tried, today, book_gap) returns one and of(untried, today, book_gap) returns other {
    identical(one.evidence, other.evidence)
      and identical(one.pace, other.pace)
      and identical(one.standing.chance, other.standing.chance)
      and one.standing.gap == other.standing.gap
  }

  history.moves_and_failures_hide_no_looks(tried.history, untried.history, today)
}

// Nor do its importance, its own gap or the book's. The aim isn't even an input to a profile.
pub proof fn settings_leave_the_figures_alone(
  site: Site,
  changed: Site,
  today: Day,
  book_gap: MaxGap,
  changed_gap: MaxGap,
) {
  require changed.differs_only_in_settings(site)
  claim if of(site, today, book_gap) returns one and of(changed, today, changed_gap) returns other {
    identical(one.past, other.past)
      and identical(one.pace, other.pace)
      and identical(one.standing.chance, other.standing.chance)
  }
}

// Putting a site off isn't a visit. Its history, pace, strikes and chance stay as they were.
pub proof fn putting_off_leaves_the_figures_alone(
  site: Site,
  chosen: Day?,
  today: Day,
  book_gap: MaxGap,
) {
  spec changed = Site { ..site, put_off_until: chosen }
  claim if of(site, today, book_gap) returns one and of(changed, today, book_gap) returns other {
    identical(other, Profile {
      ..one,
      site: changed,
      standing: Standing { ..one.standing, is_put_off: other.standing.is_put_off },
    })
  }
}

// A status, as the keeper thinks of it.
pub table Condition | label: Str         | tone: Literal {
  overdue           | "Overdue"          | "warning"
  unreachable       | "Unreachable"      | "danger"
  new               | "Never seen"       | "primary"
  stale             | "Probably changed" | "hue-1"
  fresh             | "Probably fresh"   | "success"
  gone              | "Gone"             | "muted"
}

pub fn Profile.condition(self) -> Condition {
  claim (result == :gone) == (@standing.status == :gone)
  claim (result == :unreachable) == (@standing.status != :gone and @outage is not none)
  claim (result == :overdue) == (@standing.status == :overdue and @outage is none)

  if @standing.status is :gone { return :gone }
  if @outage is not none { return :unreachable }
  if @standing.status is :overdue { return :overdue }
  if @past.last_look() is none { return :new }
  if @standing.chance > 0.5 { :stale } else { :fresh }
}

pub fn Profile.changes_seen(self) -> Int { @evidence.count(stretch => stretch.has_changed) }
