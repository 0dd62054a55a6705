// The book's own calendar. Whatever is drawn goes by `shown`, and whatever a press changes goes by
// `at_this_press()`. They differ just after the computer wakes on a later day.
import locale
import time
import ./rules/history { Day }

// A round that runs past midnight still belongs to the evening on which it began.
const day_starts_at = 4h

// There were no sites to visit before this, so an earlier date is a slip.
pub const earliest_visit = time.Date { year: 1991, month: 1, day: 1 }

// The time of day is behind a port, so that a test can move it on while the page does nothing.
pub port WallClock {
  now() -> Moment
}

pub data DeviceClock {}

pub DeviceClock is WallClock {
  fn now(self) -> Moment { Clock.now() }
}

// The day that's drawn, which may be over. Never date an entry by it.
pub var shown: Day = read_the_clock()

// The real day, which the screen is then brought up to.
pub fn at_this_press() -> Day {
  catch_up()
  @shown
}

// No event is sure to come when the computer wakes.
task follow_the_clock {
  loop {
    await sleep(1s)
    catch_up()
  }
}

fn catch_up() { @shown = read_the_clock() }

fn read_the_clock() -> Day {
  now = WallClock.now()
  on_the_clock = now + (locale.utc_offset(now) else 0s)
  time.date(on_the_clock - day_starts_at).day_number()
}

// The day that a visit is for. Which day `today` is isn't settled until the keeper presses.
pub type When = today | on(Day)

pub fn When.shown(self) -> Day {
  if self is :on(chosen) { chosen } else { today.shown }
}

pub fn When.at_this_press(self) -> Day {
  catch_up()
  @shown()
}

// For something that lasts until the real day is over. Taking one leaves the screen as it is, so
// its day is private, and nothing can be dated by it.
pub type Stamp { day: Day }

pub fn stamp() -> Stamp { Stamp { day: read_the_clock() } }

pub fn Stamp.has_expired(self) -> Bool { @day < today.shown }
