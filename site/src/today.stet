// The book's own calendar.
import locale
import time
import ./rules/history { Day }

// A round that runs past midnight still belongs to the evening on which it began.
const day_starts_at = 4h

// There were no sites to visit before this, so an earlier date is a slip.
pub const earliest_visit = time.Date { year: 1991, month: 1, day: 1 }

// The time of day is behind a port, so that a test can move it on while the page does nothing.
pub port WallClock {
  now() -> Moment
}

pub data DeviceClock {}

pub DeviceClock is WallClock {
  fn now(self) -> Moment { Clock.now() }
}

pub var day: Day = current_day()

task follow_the_clock {
  loop {
    await sleep(1m)
    @day = current_day()
  }
}

fn current_day() -> Day {
  now = WallClock.now()
  on_the_clock = now + (locale.utc_offset(now) else 0s)
  time.date(on_the_clock - day_starts_at).day_number()
}
