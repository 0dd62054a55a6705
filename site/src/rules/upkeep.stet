// How much time the book asks of its keeper.
import big
import ./profile { Profile }
import ./site { Settings }

// The least that it takes each day, on average, to see every site within its maximum gap.
pub fn minutes_to_keep_up(profiles: [Profile], settings: Settings) -> Int {
  var minutes_by_gap = Map<Int, Int>()
  for profile in profiles {
    if profile.standing.status is :gone { continue }
    minutes_by_gap.get_or_insert(profile.site.max_gap(settings.max_gap), 0) += profile.site.minutes
  }

  // The sum is kept as an exact fraction, or a rounding error could add a whole minute.
  var minutes = big.Integer.from_int(0), days = big.Integer.from_int(1)
  for gap, total in minutes_by_gap {
    minutes = minutes.mul_int(gap).add(days.mul_int(total))
    days = days.mul_int(gap)
  }

  minutes.div_rounded(days, :ceiling)?.to_int() else panic("no gap is less than a week")
}
