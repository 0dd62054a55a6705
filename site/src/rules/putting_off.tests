import ./histories { site_with }
import ./history { Outcome }
import ./site { Site }

// It's day 40, the gap is 30 days, and the site is put off until day 60.
fn day_back(visits: [(Int, Outcome)]) -> Day? {
  moss = Site { ..site_with("moss", visits), put_off_until: 60 }
  absence(profile.of(moss, 40, 30), 40)?.back_on
}

test "a site is back on the chosen day, or as soon as it's overdue" {
  expect day_back([(each(29, 30, 40), :same)]) == 60
  expect day_back([(28, :same)]) == 59
  expect day_back([(10, :same)]) == 41
  expect day_back([(9, :same)]) == 40 and day_back([]) == 40
}

test "past its gap, a site that won't load is back for its retry, and one that's gone no sooner" {
  expect day_back([(0, :same), (36, :failed), (39, :failed)]) == 43
  expect day_back([(1, :failed), (8, :failed), (15, :failed), (22, :failed)]) == 60
}
