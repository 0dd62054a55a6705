// Which days a site can be put off until, and when it's really back.
import ./history { Day }
import ./outage { Outage }
import ./profile { Profile }

const most_days = 90

pub data BadDay {}

// Checks the day that the keeper chose, which is none if he left it blank.
pub fn allowed_day(chosen: Day?, today: Day) -> Day {
  claim succeeds == (chosen is some(wanted) and 1 <= wanted - today <= 90)
  claim if succeeds { chosen == result }

  day = chosen else fail BadDay {}
  if day <= today or day > today + most_days { fail BadDay {} }
  day
}

pub fn BadDay.explain(self) -> Text { "Choose a day from tomorrow to {most_days} days ahead." }

// A site is back before the chosen day if it's overdue by then.
pub data Absence { chosen: Day, back_on: Day }

// It's none unless the site is put off, and takes it that nothing more is logged meanwhile.
pub fn absence(known: Profile, today: Day) -> Absence? {
  if not known.site.is_put_off_on(today) { return none }
  chosen = try known.site.put_off_until
  if known.standing.status is :gone { return Absence { chosen, back_on: chosen } }
  past_gap_on = today - known.standing.gap + known.standing.max_gap + 1
  overdue_on = max(past_gap_on, known.outage?.retry_day() else past_gap_on)
  Absence { chosen, back_on: min(chosen, max(today, overdue_on)) }
}

// A retry has to wait for the site to be back.
pub fn retry_day(known: Profile, outage: Outage, today: Day) -> Int {
  away = absence(known, today) else return outage.retry_day()
  max(outage.retry_day(), away.back_on)
}
