// A site with one look is taken to change every 30 days, so after n days it's e^(-n/30) fresh.
import test_tabs { BrowserTab, css, in_row, open_tab }
import ../books { ada, busy, cy, neighbors, newcomer, open_book, site_named }
import ../steps { edit_site }

with test_tabs

fn open_pair(at: Str) -> BrowserTab {
  open_book(
    [site_named("Bo", [(30, :same)], minutes: 25), site_named("Cy", [(6, :same)], minutes: 25)],
    at: at,
  )
}

fn path(tab: BrowserTab, line: Str) -> Text { tab.attribute(css("path.{line}"), "d") else "" }

// With time for one a night, each is seen every fourth day: Bo last on day 12, and Cy on day 13.
test "the figures are those of the index now, and in two weeks" {
  tab = open_pair("/freshness")
  expect tab.texts(css(".stats dd")) == ["59%", "95%", "37%", "2 min a day"]
}

// Moss is last seen on day 12, so it's 94% fresh, or 63% with no rounds. Dud is 2% either way.
test "the forecast takes no credit for giving up on a site" {
  dud = site_named("Dud", [(100, :same), (15, :failed), (8, :failed), (1, :failed)])
  tab = open_book([site_named("Moss", [(0, :same)]), dud], at: "/freshness")
  expect tab.texts(css(".stats dd"))[..3] == ["52%", "48%", "32%"]
}

test "each line is drawn from its own figures" {
  tab = open_pair("/freshness")
  expect path(tab, "so-far").starts_with("M60,0.0 61,3.3 ")
    and path(tab, "so-far").ends_with(" 90,40.7")
  expect path(tab, "if-stopped").starts_with("M90,40.7 ")
    and path(tab, "if-stopped").ends_with(" 104,62.8")
  expect path(tab, "if-kept").starts_with("M90,9.1 91,1.6 ")
  tab.click("30 days")
  expect path(tab, "so-far").starts_with("M0,0.0 1,3.3 ")
}

test "a day can be read off the chart with the pointer or the keys" {
  tab = open_pair("/freshness")
  expect tab.texts(css(".readout")) == ["Mar 1, 2027: 59% fresh"]
  tab.click("30 days")
  tab.point_at(css(".plot-area svg"), 15.0, 50.0)
  expect tab.texts(css(".readout")) == ["Feb 14, 2027: 61% fresh"]
  tab.point_at(css(".plot-area svg"), 30.0, 50.0)
  tab.press_in(css(".plot-area"), "right")
  expect tab.texts(css(".readout")) == ["Mar 2, 2027: 98% with your rounds, 57% without"]
}

test "the left arrow goes from today to yesterday" {
  tab = open_pair("/freshness")
  tab.press_in(css(".plot-area"), "left")
  expect tab.texts(css(".readout")) == ["Feb 28, 2027: 61% fresh"]
}

test "on either chart, an arrow moves a day from the one that's shown, and stops at the end" {
  (at, key, day) = each(
    ("/sites/bo", "left", "Feb 28, 2027:"),
    ("/sites/bo", "right", "Mar 1, 2027:"),
    ("/freshness", "right", "Mar 2, 2027:"),
    ("/freshness", "left", "Feb 28, 2027:"),
  )
  tab = open_pair(at)
  expect tab.texts(css(".readout b")) == ["Mar 1, 2027:"]
  tab.press_in(css(".plot-area"), key)
  expect tab.texts(css(".readout b")) == [day]
}

test "a look freshens the index, and a failure doesn't" {
  tab = open_pair("/")
  expect tab.texts(css(".fresh-now")) == ["59%"]
  tab.click(in_row("bo.example", "Failed"))
  expect tab.texts(css(".fresh-now")) == ["59%"]
  tab.click(in_row("bo.example", "Changed"))
  expect tab.texts(css(".fresh-now")) == ["91%"]
}

test "an empty book has no chart" {
  expect open_tab("/freshness").has_text(css(".empty"), "There’s nothing to chart")
}

test "the forecast follows the length of the evening" {
  tab = open_pair("/freshness")
  tab.type("Time to spend", "20")
  expect tab.texts(css(".stats dd")) == ["59%", "37%", "37%", "2 min a day"]
}

// The sites that aren't gone take 26 minutes in all, and 86 with Long.
test "an evening that's too short to keep the maximum gap is marked" {
  tab = open_book(neighbors() + [site_named("Long", [], minutes: 60)])
  tab.type("Maximum gap, in days", "8")
  tab.click("Freshness")
  expect tab.is_visible("11 min a day") and tab.count(css("dd.danger")) == 0
  tab.type("Time to spend", "10")
  expect tab.texts(css("dd.danger")) == ["11 min a day"]

  // That's 26 ÷ 8 + 60 ÷ 120.
  edit_site(tab, "long", "Own gap, in days", "120")
  expect tab.texts(css(".stats > div")).last() == "To keep within every gap 4 min a day"
}

// Now, in two weeks if he stops, and the chart's point for today.
fn figures(tab: BrowserTab) -> List<Text> {
  stats = tab.texts(css(".stats dd"))
  [stats[0], stats[2]] + tab.texts(css(".readout"))
}

fn is_said_to_be_weighted(tab: BrowserTab) -> Bool { tab.has_text(css("hgroup"), "weighted") }

test "freshness is weighted by importance, and says so" {
  sites = [site_named("Moss", [(0, :same)]), site_named("Old", [(100, :same)])]
  tab = open_book(sites, at: "/freshness")
  expect figures(tab) == ["52%", "32%", "Mar 1, 2027: 52% fresh"]
    and not is_said_to_be_weighted(tab)
  edit_site(tab, "moss", "Importance", "Favorite")
  expect figures(tab) == ["76%", "48%", "Mar 1, 2027: 76% fresh"] and is_said_to_be_weighted(tab)
  edit_site(tab, "old", "Importance", "Minor")
  expect figures(tab) == ["90%", "57%", "Mar 1, 2027: 90% fresh"]
  edit_site(tab, "moss", "Importance", "Ordinary")
  expect figures(tab)[0] == "76%" and is_said_to_be_weighted(tab)
  tab.click("Tonight")
  expect tab.texts(css(".fresh-now")) == ["76%"]
}

// Yesterday, Bo was 38% fresh and Cy 85%.
test "past days are charted with today's weights" {
  tab = open_pair("/freshness")
  edit_site(tab, "bo", "Importance", "Favorite")
  tab.press_in(css(".plot-area"), "left")
  expect tab.texts(css(".readout")) == ["Feb 28, 2027: 50% fresh"]
}

test "the forecast's rounds and both of its lines follow importance" {
  tab = open_book([ada(), busy(), cy(), newcomer()], at: "/freshness")
  tab.type("Time to spend", "5")
  edit_site(tab, "busy", "Importance", "Favorite")
  expect tab.texts(css(".stats dd"))[1..3] == ["81%", "12%"]
}
