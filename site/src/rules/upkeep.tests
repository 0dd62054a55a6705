import ./histories { site_with }
import ./site { MaxGap, Minutes, Site }
import ./stories { profiles_on }

fn needed_for(sites: [(Minutes, MaxGap?)]) -> Int {
  book = sites.map(((minutes, own_gap)) => Site { ..site_with("a", [], minutes: minutes), own_gap })
  minutes_to_keep_up(profiles_on(0, book), Settings {})
}

test "the time to keep within every gap is rounded up once, and exactly" {
  expect needed_for([]) == 0 and needed_for([(1, 365)]) == 1
  expect needed_for(List.filled(30, (3, none))) == 2
  expect needed_for(List.filled(31, (3, none))) == 3

  // As floats, 9/28 + 9/14 + 2/56 comes to a little over one.
  expect needed_for([(9, 28), (9, 14), (2, 56)]) == 1

  // Every gap at once, each with sites that take as many minutes as it has days.
  var all = List<(Minutes, MaxGap?)>()
  for gap in 7..=365 {
    all.grow_by(gap / 60, (60, gap))
    if gap % 60 > 0 { all.push((gap % 60, gap)) }
  }

  expect needed_for(all) == 359 and needed_for(all + [(1, 365)]) == 360
}

test "the time to keep within every gap agrees with a sum in 360ths" (sites: List<(Minutes, u8)>) {
  gaps: List<MaxGap> = [8, 9, 10, 12, 15, 20, 45, 90, 360]
  expect needed_for(sites.map(((minutes, luck)) => (minutes, some(gaps[luck % 9]))))
    == sites.sum(((minutes, luck)) => minutes * (360 / gaps[luck % 9])).ceil_div(360)
}

test "a site that's gone takes no time" {
  lost = site_with("lost", [(0, :failed), (7, :failed), (14, :failed), (21, :failed)])
  profiles = profiles_on(30, [lost, site_with("moss", [(20, :same)])])
  expect minutes_to_keep_up(profiles, Settings { max_gap: 7 }) == 1
}
