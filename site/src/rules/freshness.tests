// A site with one look is taken to change every 30 days, so after n days it's e^(-n/30) fresh.
import ./histories { site_with }
import ./site { Site }

fn profiles_on(day: Day, sites: [Site]) -> List<Profile> {
  sites.map(site => profile.of(site, day, 45))
}

fn percents(found: [Reading]) -> Text {
  found.map(reading => (reading.fresh * 100.0).to_fixed(1)).join(" ")
}

test "freshness falls through a failed visit, and a move restores it" {
  moss = site_with("moss", [(1, :same), (3, :failed), (5, :moved("https://new.example"))])
  expect percents(readings(profiles_on(6, [moss]), 0, 6)) == "0.0 100.0 96.7 93.6 90.5 100.0 96.7"
}

test "a site counts from the day that it's added, and there's no reading before the first" {
  late = Site { ..site_with("late", []), added: 2 }
  found = readings(profiles_on(3, [site_with("moss", [(0, :same)]), late]), -5, 3)
  expect found[0].day == 0 and percents(found) == "100.0 96.7 46.8 45.2"
  expect on(3, []) is none
}

test "a site stops counting on the day that it's called gone" {
  lost = site_with("lost", [(0, :failed), (7, :failed), (14, :failed), (21, :failed)])
  profiles = profiles_on(30, [lost, site_with("moss", [(20, :same)])])
  expect percents(readings(profiles, 20, 21)) == "50.0 96.7"
  expect minutes_to_keep_up(profiles, Settings { max_gap: 7 }) == 1
}

test "the forecast takes one site a night when that's all that fits" {
  sites = [site_with("a", [(0, :same)], minutes: 5), site_with("b", [(10, :same)], minutes: 5)]
  expect percents(forecast(profiles_on(30, sites), Settings { evening: 5 }, 30, 32))
    == "75.7 98.4 95.1"
}

test "the forecast doesn't spend tonight's time twice, or count on a site that won't load" {
  sites = [site_with("a", [(0, :same)], minutes: 5), site_with("b", [(30, :same)], minutes: 5)]
  expect percents(forecast(profiles_on(30, sites), Settings { evening: 5 }, 30, 30)) == "68.4"

  down = [site_with("down", [(0, :same), (29, :failed)])]
  expect percents(forecast(profiles_on(30, down), Settings {}, 30, 31)) == "36.8 35.6"
}
