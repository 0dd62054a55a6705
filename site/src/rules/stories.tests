// Generated books for the tests of the chart and the forecast, and the slow models that they share.
import ./freshness { Reading }
import ./histories { site_with }
import ./history { Day, Outcome, Visit }
import ./profile { Profile }
import ./site { Importance, Site }

pub fn profiles_on(day: Day, sites: [Site]) -> List<Profile> {
  sites.map(site => profile.of(site, day, 45))
}

pub fn percents(found: [Reading]) -> Text {
  found.map(reading => (reading.fresh * 100.0).to_fixed(1)).join(" ")
}

// Each site has the day that it was added, its importance, and the wait before each visit with what
// that found.
pub type Story = (u8, Importance, List<(u8, u8)>)
pub type Stories = List<Story> where it.size <= 4

pub fn book_of(
  stories: [Story],
  without_failures: Bool = false,
  least_wait: Int = 1,
) -> List<Site> {
  outcomes: List<Outcome> = [
    :failed, :failed, :failed, :same, :changed, :moved("https://new.example"), :last_read,
  ]
  var sites = List<Site>()
  for i, (added, importance, waits) in stories {
    var day = 0, visits = List<(Int, Outcome)>()
    for (wait, luck) in waits {
      day += least_wait + wait % 12
      if not (without_failures and luck % 7 < 3) { visits.push((day, outcomes[luck % 7])) }
    }

    sites.push(Site { ..site_with("site-{i}", visits), added: added % 20, importance })
  }

  sites
}

// Whether the failures that the history ends with had made four weekly strikes by that day.
pub fn plainly_gone_by(day: Int, visits: [Visit]) -> Bool {
  var strikes = List<Int>()
  for visit in visits {
    if visit.outcome != :failed {
      strikes.clear()
    } else if strikes.all(strike => visit.day >= strike + 7) {
      strikes.push(visit.day)
    }
  }

  strikes.count(strike => strike <= day) >= 4
}

pub fn plainly_seen_on(day: Int, visits: [Visit]) -> Bool {
  visits.any(visit => visit.day == day and visit.outcome is (:same | :changed | :last_read))
}

pub fn plain_weight(site: Site) -> F64 {
  match site.importance {
    :favorite => 3.0
    :ordinary => 1.0
    :minor => 1.0 / 3.0
  }
}
