import ./histories { site_with }

test "a site can move anywhere but where it is, or where another has been" {
  moss = site_with("moss", [(5, :moved("http://fern.example"))])
  sites = [moss, site_with("ann", [(1, :moved("https://new.example"))])]
  expect destination("https://fern.example", moss, 9, sites) == "https://fern.example"
  expect destination("moss.example", moss, 9, sites) == "https://moss.example"
  expect destination("moss.example", moss, 4, sites) fails Refusal.already_there
  expect destination(each("ann.example/", "new.example"), moss, 9, sites) fails Refusal.taken("ann")
  expect destination("", moss, 9, sites) fails Refusal.not_an_address
}
