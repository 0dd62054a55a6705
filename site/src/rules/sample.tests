import ./standing { Status }

test "the sample has a site in each state, and one that has moved" {
  book = sites(20_000)
  statuses = book.map(site => standing.at_start_of(20_000, site, Settings {}.max_gap).status)
  expect Status.all.filter(status => not statuses.has(status)) == []
  expect book.count(site => not site.history.moves().is_empty()) == 1
  expect book.all(site => is_sample(site))
}
