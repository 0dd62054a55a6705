// Short ways for tests to write a history or a site.
import ./history { History, Outcome, Visit }
import ./site { Minutes, Site }

pub fn history_of(visits: [(Int, Outcome)]) -> History {
  var history = History()
  for (day, outcome) in visits { history.log(Visit { day, outcome }) }
  history
}

pub fn entries(history: History) -> List<(Int, Outcome)> {
  history.visits.map(visit => (Int(visit.day), visit.outcome))
}

// A site that was added on day 0.
pub fn site_with(id: Str, visits: [(Int, Outcome)], minutes: Minutes = 3) -> Site {
  first_address = "https://{id}.example"
  Site { id, name: id, first_address, added: 0, minutes, history: history_of(visits) }
}
