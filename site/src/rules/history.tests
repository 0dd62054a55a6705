import json
import ./histories { entries, history_of }

const move = Outcome.moved("https://new.example")

test "a visit that's logged late goes in its place" {
  history = history_of([(9, :same), (2, :changed), (5, :failed)])
  expect entries(history) == [(2, :changed), (5, :failed), (9, :same)]
}

test "logging a day again corrects it" {
  history = history_of([(1, :same), (2, :same), (2, :failed)])
  expect entries(history) == [(1, :same), (2, :failed)]
  expect history.last_look() == 1
}

test "a move shares its day with what was found, in either order" {
  expect entries(history_of([(2, :changed), (2, move)])) == [(2, :changed), (2, move)]
  expect entries(history_of([(2, move), (2, :same), (2, :changed)])) == [(2, move), (2, :changed)]
}

test "striking out a move takes back its address, and nothing else" {
  var history = history_of([(1, :same), (2, move), (3, :same)])
  expect history.moves() == ["https://new.example"]
  history.strike_out(1, Visit { day: 2, outcome: move })
  history.strike_out(1, Visit { day: 3, outcome: :changed })
  expect history.moves().is_empty()
  expect entries(history) == [(1, :same), (3, :same)]
}

test "of two moves that are alike, the one that's chosen is struck out" {
  var history = history_of([(2, move), (2, :moved("https://other.example")), (2, move)])
  history.strike_out(0, Visit { day: 2, outcome: move })
  expect history.moves() == ["https://other.example", "https://new.example"]
}

test "an entry whose place has gone is put back by its date" {
  var history = history_of([(1, :same), (3, :same)])
  history.put_back(each(-1, 0, 1, 2, 3, 9), Visit { day: 2, outcome: :changed })
  expect entries(history) == [(1, :same), (2, :changed), (3, :same)]
}

test "a finding isn't put back on a day that has one, though a move is" {
  var history = history_of([(1, :same), (2, :failed), (3, :same)])
  visit = Visit { day: 2, outcome: each(Outcome.changed, Outcome.failed) }
  expect history.put_back(each(-1, 0, 1, 2, 3, 9), visit) fails DayTaken {}
  history.put_back(1, Visit { day: 2, outcome: move })
  expect entries(history) == [(1, :same), (2, move), (2, :failed), (3, :same)]
}

test "a saved history that's out of order isn't read" {
  saved = json.encode(history_of([(1, :same), (2, move)]))
  expect json.try_decode<History>(saved) == history_of([(1, :same), (2, move)])
  expect json.try_decode<History>(saved.replace("1", "3")) is none
}
