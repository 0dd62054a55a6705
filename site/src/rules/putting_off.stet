// Which days a site can be put off until, and when it's really back.
import ./history { Day }
import ./outage { Outage }
import ./profile { Profile }
import ./site { MaxGap, Site }
import ./standing

const most_days = 90

pub data BadDay {}

// Checks the day that the keeper chose, which is none if he left it blank.
pub fn allowed_day(chosen: Day?, today: Day) -> Day {
  claim succeeds == (chosen is some(wanted) and 1 <= wanted - today <= 90)
  claim if succeeds { chosen == result }

  day = chosen else fail BadDay {}
  if day <= today or day > today + most_days { fail BadDay {} }
  day
}

pub fn BadDay.explain(self) -> Text { "Choose a day from tomorrow to {most_days} days ahead." }

// A site is back before the chosen day if it's overdue by then.
pub data Absence { chosen: Day, back_on: Day }

// It's none unless the site is put off, and takes it that nothing more is logged meanwhile.
pub fn absence(known: Profile, today: Day) -> Absence? {
  claim (result is not none) == (known.site.put_off_until is some(day) and today < day)
  claim if result is some(away) {
    known.site.put_off_until == away.chosen and today <= away.back_on <= away.chosen
  }

  if not known.site.is_put_off_on(today) { return none }
  chosen = try known.site.put_off_until
  if known.standing.status is :gone { return Absence { chosen, back_on: chosen } }
  past_gap_on = today - known.standing.gap + known.standing.max_gap + 1
  overdue_on = max(past_gap_on, known.outage?.retry_day() else past_gap_on)
  Absence { chosen, back_on: min(chosen, max(today, overdue_on)) }
}

// The day that the keeper is told is the one on which the rounds stop leaving the site out.
pub proof fn is_back_when_told(site: Site, today: Day, day: Day, book_gap: MaxGap) {
  claim if profile.of(site, today, book_gap) returns known
      and absence(known, today) returns found
      and found is some(away)
      and today <= day < away.chosen
      and standing.judge(site, known.past, known.pace, day, book_gap) returns then {
    then.is_wanted() == (day >= away.back_on)
  }
}

// A retry has to wait for the site to be back.
pub fn retry_day(known: Profile, outage: Outage, today: Day) -> Int {
  away = absence(known, today) else return outage.retry_day()
  max(outage.retry_day(), away.back_on)
}
