import ./site { Importance }
import ./standing { Status }

test "the sample has a site in each state, and one that has moved" {
  book = sites(20_000)
  statuses = book.map(site => standing.at_start_of(20_000, site, Settings {}.max_gap).status)
  expect Status.all.filter(status => not statuses.has(status)) == []
  expect book.count(site => not site.history.moves().is_empty()) == 1
  expect book.all(site => is_sample(site))
}

test "the sample has each importance, and gaps that are shorter and longer than the book's" {
  book = sites(20_000)
  expect Importance.all.all(importance => book.any(site => site.importance == importance))
  gaps = book.filter_map(site => site.own_gap)
  expect gaps.any(days => days < 45) and gaps.any(days => days > 45)
}
