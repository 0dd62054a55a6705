// All that's known of a site right now, with today's visits counted.
import ./history { Day, History }
import ./outage { Outage }
import ./pace { Pace, Stretch }
import ./site { MaxGap, Site }
import ./standing { Standing }

pub data Profile {
  site: Site,
  // This leaves out any visits dated after today, which a wrong clock may have made.
  past: History,
  evidence: List<Stretch>,
  pace: Pace,
  outage: Outage?,
  standing: Standing,
}

pub fn of(site: Site, today: Day, max_gap: MaxGap) -> Profile {
  past = site.history.through(today)
  evidence = pace.stretches(past)
  its_pace = pace.estimate(evidence)
  Profile {
    site,
    past,
    evidence,
    pace: its_pace,
    outage: outage.current(past),
    standing: standing.judge(site, past, its_pace, today, max_gap),
  }
}

// A status, as the keeper thinks of it.
pub table Condition | label: Str         | tone: Literal {
  overdue           | "Overdue"          | "warning"
  unreachable       | "Unreachable"      | "danger"
  new               | "Never seen"       | "primary"
  stale             | "Probably changed" | "hue-1"
  fresh             | "Probably fresh"   | "success"
  gone              | "Gone"             | "muted"
}

pub fn Profile.condition(self) -> Condition {
  claim (result == :gone) == (@standing.status == :gone)

  if @standing.status is :gone { return :gone }
  if @outage is not none { return :unreachable }
  if @standing.status is :overdue { return :overdue }
  if @past.last_look() is none { return :new }
  if @standing.chance > 0.5 { :stale } else { :fresh }
}

pub fn Profile.changes_seen(self) -> Int { @evidence.count(stretch => stretch.has_changed) }
