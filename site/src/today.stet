// The book's own calendar.
import locale
import time
import ./rules/history { Day }

// A round that runs past midnight still belongs to the evening on which it began.
const day_starts_at = 4h

// There were no sites to visit before this, so an earlier date is a slip.
pub const earliest_visit = time.Date { year: 1991, month: 1, day: 1 }

// The time of day is behind a port, so that a test can move it on while the page does nothing.
pub port WallClock {
  now() -> Moment
}

pub data DeviceClock {}

pub DeviceClock is WallClock {
  fn now(self) -> Moment { Clock.now() }
}

// The day that's drawn. Just after the computer wakes it's out of date, so nothing is dated by it.
pub var day: Day = current_day()

// No event is sure to come when the computer wakes.
task follow_the_clock {
  loop {
    await sleep(1s)
    _ = catch_up()
  }
}

// Brings the page up to the real day, and returns that.
pub fn catch_up() -> Day {
  @day = current_day()
  @day
}

// The day that a visit is for. Which day `today` is isn't settled until the keeper presses.
pub type When = today | on(Day)

pub fn When.day(self, today: Day) -> Day {
  if self is :on(chosen) { chosen } else { today }
}

pub fn current_day() -> Day {
  now = WallClock.now()
  on_the_clock = now + (locale.utc_offset(now) else 0s)
  time.date(on_the_clock - day_starts_at).day_number()
}
