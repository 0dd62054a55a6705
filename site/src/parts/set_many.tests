import test_tabs { BrowserTab, css, in_row, open_tab, role, wait }
import ../books { ada, cy, open_book, saved_site, site_named, table_names }
import ../rules/site { Site }
import ../steps { edit_site }

with test_tabs

fn select(tab: BrowserTab, names: [Str]) {
  for name in names { tab.click("Select {name}") }
}

fn set_gap(tab: BrowserTab, typed: Str) {
  tab.click("Set gap")
  tab.type("Own gap, in days", typed)
  tab.click(if typed.is_empty() { "Clear the gap" } else { "Set the gap" })
}

fn set_importance(tab: BrowserTab, label: Str) {
  tab.click("Set importance")
  tab.click(role(:menuitem, label))
}

fn undo(tab: BrowserTab) { tab.click(css(".toast button", text: "Undo")) }

fn time_needed(tab: BrowserTab) -> Text {
  tab.click("Freshness")
  tab.texts(css(".stats dd"))[3]
}

test "a gap is set for rows on any page, and Undo gives each its own back and keeps a failure" {
  set_time_limit(120s)
  var sites = List.filled_by(30, n => site_named("S{n.zero_pad(2)}", [(0, :last_read)]))
  sites[0] = Site { ..sites[0], importance: :favorite, own_gap: 45 }
  tab = open_book(sites)
  expect time_needed(tab) == "2 min a day"

  tab.click("Sites")
  select(tab, ["S00", "S01", "S02", "S03", "S04"])
  tab.click("Next page")
  select(tab, ["S28", "S29"])
  set_gap(tab, "7")
  expect tab.is_visible("Gave 7 sites a gap of 7 days.") and not tab.is_visible("Set gap")
  expect saved_site(tab, "s00") == Site { ..sites[0], own_gap: 7 }
    and saved_site(tab, "s29").own_gap == 7
  expect time_needed(tab) == "5 min a day"

  wait(1m)
  for target in ["Sites", "S00", "Failed"] { tab.click(target) }
  undo(tab)
  expect tab.is_visible("Maximum gap: 45 days, its own") and tab.is_visible("Favorite")
  expect tab.texts(css(".ledger b")) == ["failed", "last read"]
  for site in sites[1..] { expect saved_site(tab, site.id) == site }
}

fn trio() -> List<Site> {
  [
    Site { ..ada(), importance: :minor, own_gap: 14 },
    site_named("Bo", []),
    Site { ..cy(), own_gap: 90 },
  ]
}

test "importance is set for just the selected rows, and Undo keeps what another tab did since" {
  tab = open_book(trio(), at: "/sites")
  select(tab, ["Ada", "Cy"])
  set_importance(tab, "Favorite")
  expect tab.is_visible("Made 2 sites Favorite.") and saved_site(tab, "bo") == trio()[1]
  for i in [0, 2] {
    expect saved_site(tab, trio()[i].id) == Site { ..trio()[i], importance: :favorite }
  }

  other = open_tab("/")
  other.click(in_row("ada.example", "Changed"))
  edit_site(other, "ada", "Own gap, in days", "21")
  wait(1s)
  revised = saved_site(other, "ada")
  undo(tab)
  expect revised.history.visits.size == 2 and revised.own_gap == 21
  expect saved_site(tab, "ada") == Site { ..revised, importance: :minor }
    and saved_site(tab, "cy") == trio()[2]
}

test "a bad gap is refused for many sites too, and a blank one clears theirs" {
  tab = open_book(trio(), at: "/sites")
  select(tab, ["Ada", "Bo"])
  set_gap(tab, each("6", "366", "7.5"))
  expect tab.has_text(role(:alert), "from 7 to 365 whole days")
    and saved_site(tab, "ada") == trio()[0]
  tab.click("Cancel")
  set_gap(tab, "")
  expect saved_site(tab, "ada") == Site { ..trio()[0], own_gap: none }
    and saved_site(tab, "cy") == trio()[2]
  undo(tab)
  for site in trio() { expect saved_site(tab, site.id) == site }
}

test "Undo doesn't bring back a site that was removed since" {
  tab = open_book(trio(), at: "/sites")
  select(tab, ["Ada", "Bo"])
  set_importance(tab, "Favorite")
  select(tab, ["Bo"])
  tab.click("Remove 1 site")
  wait(20s)
  undo(tab)
  expect table_names(tab) == ["Ada", "Cy"] and saved_site(tab, "ada") == trio()[0]
}
