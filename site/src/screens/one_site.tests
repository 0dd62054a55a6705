import test_tabs { BrowserTab, css, in_row, role, wait }
import ../books { ada, busy, neighbors, open_book, open_evening, site_named }
import ../laptop { Laptop, Lid, come_back_after }
import ../rules/history { Outcome }
import ../rules/site { Site }
import ../steps { log_move }
import ../today { WallClock }

with test_tabs, WallClock, Lid = Laptop {}

// Six changes in eight weekly visits, which is the case that pace.tests has figures for.
fn weekly() -> Site {
  site_named("Weekly", [
    (59, :same), (52, :changed), (45, :changed), (40, :failed), (38, :same), (31, :changed),
    (24, :changed), (17, :same), (10, :changed), (3, :changed),
  ])
}

fn figures(tab: BrowserTab) -> List<Text> { tab.texts(css(".stats dd")) }

test "a site's figures allow for hidden updates" {
  tab = open_book([weekly()], at: "/sites/weekly")
  expect figures(tab) == [
    "every 7 days",
    "Plausibly every 3 days to every 14 days",
    "6",
    "From about 9.8 updates, as some hide behind others",
    "3 days ago",
    "37% likely to have changed since",
  ]
}

test "failing to load today changes none of a site's figures, or its line" {
  tab = open_book([weekly()], at: "/sites/weekly")
  (before, line) = (figures(tab), tab.attribute(css("path.line"), "d"))
  tab.click("Failed")
  expect tab.is_visible("Unreachable") and line is not none
  expect figures(tab) == before and tab.attribute(css("path.line"), "d") == line
}

test "a site that has moved, and won't load at its new address, hasn't been seen" {
  tab = open_book([site_named("Bo", [(100, :same)])], at: "/sites/bo")
  before = figures(tab)
  log_move(tab, "new.example")
  tab.click("Failed")
  expect figures(tab) == before
  expect tab.texts(css(".readout")) == ["Mar 1, 2027: 4%, moved, failed"]

  // The change that he finds the next day took place in 101 days, and not in one.
  come_back_after(24h)
  tab.click("Changed")
  expect tab.texts(css(".ledger .remark")).first() == "after 101 days"
}

test "a site that has only moved since it was seen is as overdue, and as stale, as it was" {
  tab = open_book([site_named("Moss", [(100, :same), (1, :moved("https://fern.example"))])])
  expect tab.texts(css(".why"))
    == ["Overdue 96% likely changed · seen 100 days ago · worth 25.4 days · 3 min"]
  expect tab.attribute(css(".site-link"), "href") == "https://fern.example"
  expect tab.texts(css(".fresh-now")) == ["4%"]

  tab.click("Changed")
  tab.click("Moss")
  expect tab.texts(css(".ledger .remark")).first() == "after 100 days"
  expect figures(tab).first() == "every 25 days"
}

test "the pace is the same with an old move, with a failure after it, and without it" {
  moss = site_named("Moss", [(100, :same), (50, :moved("https://fern.example")), (0, :same)])
  tab = open_book([moss], at: "/sites/moss")
  expect figures(tab).first() == "every 11 months"
  tab.type("Day of the visit", "2027-01-10")
  tab.click("Failed")
  expect tab.is_visible("4 visits") and figures(tab).first() == "every 11 months"
  tab.click(in_row("to fern.example", "Strike out"))
  expect tab.is_visible("3 visits") and figures(tab).first() == "every 11 months"
}

test "a move brings a gone site back to the round, unseen for as long as it was" {
  tab = open_book(neighbors(), at: "/sites/flo")
  expect tab.is_visible("Gone")
  tab.type("Day of the visit", "2027-02-28")
  log_move(tab, "flow.example")
  expect not tab.is_visible("Gone")
  tab.click("Tonight")
  expect tab.texts(in_row("flow.example", css(".why")))
    == ["Overdue 90% likely changed · seen 70 days ago · worth 20.3 days · 3 min"]
}

test "a site that has never changed gets a limit, and not a range" {
  quiet = site_named("Quiet", List.filled_by(10, i => (90 - 10 * i, Outcome.same)))
  expect figures(open_book([quiet], at: "/sites/quiet"))[..3]
    == ["every 10 months", "No change seen, so every 43 days at most", "0"]
}

test "the timeline has a mark for each visit, and its line runs on through a failure or a move" {
  tab = open_book(
    [site_named("Di", [(40, :same), (30, :failed), (10, :moved("https://d.example"))])],
    at: "/sites/di",
  )
  expect tab.attribute(css(".timeline [data-outcome=failed]"), "style") == "left: 25%;"
  expect tab.attribute(css(".timeline [data-outcome=moved]"), "style") == "left: 75%;"
  line = tab.attribute(css("path.line"), "d") else ""
  expect line.contains(" 9,25.9 10,28.3 11,30.7 ") and line.contains(" 29,62.0 30,63.2 ")
  for _ in 0..30 { tab.press_in(css(".plot-area"), "left") }
  expect tab.texts(css(".readout")) == ["Jan 30, 2027: 72%, failed"]
}

test "a site that won't load says what happens next" {
  tab = open_book(neighbors(), at: "/sites/ed")
  expect tab.texts(css(".outage"))
    == ["It has failed every visit since Feb 25, 2027. A retry is due in 3 days."]
  tab.visit("/sites/flo")
  expect tab.has_text(css(".outage"), "since Jan 20, 2027, and was called gone on Feb 10, 2027.")
  expect tab.texts(css(".readout")) == ["Mar 1, 2027: gone"]
}

test "a site that was never seen claims no figures, and one that isn't there says so" {
  tab = open_book([site_named("Hal", [])], at: "/sites/hal")
  expect figures(tab)
    == ["not known yet", "Taken as monthly until two visits can be compared", "0", "never"]
  tab.visit("/sites/nobody")
  expect tab.is_visible("That site isn’t in the book")
}

test "Remove asks first, and declining leaves the site with every entry" {
  bo = site_named("Bo", [(60, :same), (0, :moved("https://new.example")), (0, :changed)])
  tab = open_book([bo], at: "/sites/bo")
  tab.click("Remove")
  expect tab.is_visible(role(:dialog))
  expect tab.has_text(role(:dialog), "1 site and 3 entries would go")
  if each(false, true) { tab.click("Cancel") } else { tab.press("escape") }
  wait(1m)
  tab.reload()
  expect tab.texts(css(".ledger b")) == ["changed", "moved", "same"]
}

test "an entry that's dated after today says so, and counts for nothing" {
  tab = open_evening([ada(), busy(), site_named("Cy", [(20, :same), (-4, :changed)])])
  expect tab.texts(in_row("cy.example", css(".why")))
    == ["49% likely changed · seen 20 days ago · worth 4.3 days · 3 min"]
  tab.click("Cy")
  expect tab.texts(css(".ledger li"))[0]
    == "Mar 5, 2027 changed dated after today, so it doesn’t count yet"
  expect figures(tab)[2..4] == ["0", "20 days ago"]
}
