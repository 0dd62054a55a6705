import test_tabs { css, in_row }
import ../books { neighbors, open_book, round_names, site_named }
import ../laptop { Laptop, Lid, come_back_after }
import ../today { WallClock }

with test_tabs, WallClock, Lid = Laptop {}

test "overdue sites that don't fit aren't passed over in silence" {
  tab = open_book(neighbors())
  expect tab.count(css(".alert")) == 0
  tab.type("Time to spend", "10")
  tab.type("Maximum gap, in days", "19")
  tab.press("enter")
  expect tab.texts(css(".alert"))
    == ["There’s no time tonight for 1 overdue site, which would take another 5 minutes."]

  tab.type("Time to spend", "5")
  expect round_names(tab) == ["Cy"]
  expect tab.has_text(css(".alert"), "10 minutes. Bo alone needs more than your whole evening.")
}

test "sites that won't load are listed by their next retry, until they load" {
  tab = open_book(neighbors())
  expect tab.texts(css("aside li")) == ["Di Retry due tonight", "Ed Retry due in 3 days"]
  tab.click(in_row("bo.example", "Failed"))
  tab.click(in_row("di.example", "Same"))
  expect tab.texts(css("aside li")) == ["Bo Retry due tomorrow", "Ed Retry due in 3 days"]
}

test "a site that fails every retry is gone after three weeks, and not before" {
  set_time_limit(120s)
  tab = open_book([site_named("Bo", [(50, :same)])])
  var tries = List<(Int, Text)>()
  for day in 0..30 {
    if not round_names(tab).is_empty() {
      tab.click("Failed")
      strike = if tab.count(css(".strikes")) == 0 { "gone" } else { tab.name_of(css(".strikes")) }
      tries.push((day, strike))
    }

    come_back_after(24h)
  }

  expect tries == [
    (0, "Strike 1 of 4"), (1, "Strike 1 of 4"), (3, "Strike 1 of 4"),
    (7, "Strike 2 of 4"), (14, "Strike 3 of 4"), (21, "gone"),
  ]
}
