import test_tabs { BrowserTab, css, in_row, role }
import ../books { march_1, neighbors, open_book, open_three, round_names, saved_on, site_named }
import ../steps { log_move }

with test_tabs

fn ledger(tab: BrowserTab) -> List<Text> { tab.texts(css(".ledger li")) }

const anns_visits: List<Text> = [
  "Feb 25, 2027 same after 7 days",
  "Feb 18, 2027 changed after 7 days",
  "Feb 11, 2027 changed after 7 days",
  "Feb 4, 2027 same the first look, which starts the clock",
]

test "a move keeps every visit and the estimate" {
  tab = open_book(neighbors(), at: "/sites/ann")
  expect ledger(tab) == anns_visits and tab.is_visible("every 10 days")
  log_move(tab, "annex.example")
  expect ledger(tab) == ["Mar 1, 2027 moved to annex.example"] + anns_visits
  expect tab.is_visible("every 10 days") and tab.address() == "/sites/ann"
  expect tab.texts(css(".addresses li")) == ["annex.example", "ann.example"]
}

test "a failure that's logged for an earlier day goes in its place, and changes no figure" {
  tab = open_book(neighbors(), at: "/sites/ann")
  before = tab.texts(css(".stats dd"))
  tab.type("Day of the visit", "2027-02-20")
  tab.click("Failed")
  expect ledger(tab)[..2] == [anns_visits[0], "Feb 20, 2027 failed says nothing about changes"]
  expect tab.texts(css(".stats dd")) == before
}

test "a visit can't be logged for a day that's missing, to come or mistyped" {
  tab = open_book(neighbors(), at: "/sites/ann")
  expect tab.is_visible("Changed")
  tab.type("Day of the visit", each("", "2027-03-02", "0027-02-20"))
  expect tab.is_visible(role(:alert)) and not tab.is_visible("Changed")
}

test "a double click strikes out one entry, which can be put back" {
  tab = open_book(neighbors(), at: "/sites/ann")
  tab.double_click(in_row("Feb 18, 2027", "Strike out"))
  expect ledger(tab) == ["Feb 25, 2027 same after 14 days", anns_visits[2], anns_visits[3]]
  tab.click("Put it back")
  expect ledger(tab) == anns_visits
}

test "putting back the first of a day's two moves doesn't make it the latest" {
  moss = site_named("Moss", [
    (5, :moved("https://slip.example")),
    (5, :moved("https://fern.example")),
  ])
  tab = open_book([moss], at: "/sites/moss")
  tab.click(in_row("to slip.example", "Strike out"))
  expect tab.texts(css(".addresses li")) == ["fern.example", "moss.example"]
  tab.click("Put it back")
  expect tab.texts(css(".addresses li")) == ["fern.example", "slip.example", "moss.example"]
}

test "a gone site comes back when it loads" {
  tab = open_book(neighbors(), at: "/sites/flo")
  expect tab.is_visible("Gone")
  tab.type("Day of the visit", "2027-02-15")
  tab.click("Changed")
  expect not tab.is_visible("Gone")
  tab.click("Tonight")
  expect round_names(tab).has("Flo")
}

test "a finding on the day last read is measured from it, until that's struck out" {
  fern = site_named("Fern", [(30, :same), (9, :last_read), (9, :changed)])
  tab = open_book([fern], at: "/sites/fern")
  before = ledger(tab)
  expect before[0] == "Feb 20, 2027 changed on the day that it was last read"
  tab.click(in_row("says nothing of the days before", "Strike out"))
  expect tab.is_visible("2 visits") and ledger(tab)[0] == "Feb 20, 2027 changed after 21 days"
  tab.click("Put it back")
  expect ledger(tab) == before
}

test "an entry isn't put back over a finding that was logged since, even one that's alike" {
  tab = open_three(at: "/sites/cy")
  since = each("Changed", "Same")
  for target in ["Same", in_row("Mar 1, 2027", "Strike out"), since, "Put it back"] {
    tab.click(target)
  }

  expect saved_on(tab, "cy", march_1) == since.lower_ascii()
  expect tab.has_text(css("body"), "That day has another finding now, so nothing was changed.")
}
