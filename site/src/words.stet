// How the page words its figures.
import locale
import time
import ./rules/freshness { Reading }
import ./rules/history { Day }
import ./rules/pace { Pace }
import ./rules/site { Site }

pub fn date_of(day: Day) -> time.Date { time.Date.from_day_number(day) }

pub fn date(day: Day) -> Text { locale.date(date_of(day)) }

pub fn short_date(day: Day) -> Text { locale.date(date_of(day), :month_and_day) }

pub fn days_ahead(days: Int) -> Text {
  if days <= 0 { "tonight" } else if days == 1 { "tomorrow" } else { "in {days} days" }
}

pub fn days_ago(days: Int) -> Text {
  match days {
    0 => "today"
    1 => "yesterday"
    else => "{days.with_commas()} days ago"
  }
}

// An estimate that's nearly certain isn't rounded up to certainty.
pub fn percent(fraction: F64) -> Text {
  most = if fraction < 1.0 { 99 } else { 100 }
  "{(fraction * 100.0).round().to_int_clamped(0, most)}%"
}

pub fn percent_on(day: Int, readings: [Reading]) -> Text {
  percent(readings.first_where(reading => reading.day == day)?.fresh else return "–")
}

// As in "every 12 days". The longer the time, the coarser the unit.
pub fn how_often(pace: Pace) -> Text {
  days = pace.days_between_updates()
  if days < 1.5 { return "every day" }
  if days < 60.0 { return "every {days.to_fixed(0)} days" }
  if days < 730.0 { return "every {(days / 30.44).to_fixed(0)} months" }
  "every {(days / 365.25).to_fixed(0)} years"
}

// As in "Moss" for one, or "3 sites".
pub fn sites(named: [Site]) -> Text {
  if named is [only] { only.name } else { named.size.with_noun("site", "sites") }
}
