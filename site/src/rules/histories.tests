// Short ways for tests to write a history.
import ./history { History, Outcome, Visit }

pub fn history_of(visits: [(Int, Outcome)]) -> History {
  var history = History()
  for (day, outcome) in visits { history.log(Visit { day, outcome }) }
  history
}

pub fn entries(history: History) -> List<(Int, Outcome)> {
  history.visits.map(visit => (Int(visit.day), visit.outcome))
}
