import json
import test_tabs { BrowserTab, css, in_row, open_tab, role, wait }
import ./books { backup_of, neighbors, open_book, site_named, table_names }
import ./rules/site { Site }
import ./steps { add_sites, paste_sites, restore_backup }

with test_tabs

fn remove_site(tab: BrowserTab, name: Str, has_entries: Bool = true) {
  tab.click(in_row(name, role(:checkbox)))
  tab.click("Remove 1 site")
  if has_entries { tab.click("Remove") }
}

test "a removed site isn't put back beside another at its address, but can be once that has gone" {
  moss = site_named("Moss", [(9, :same), (5, :moved("https://fern.example"))])
  tab = open_book([moss], at: "/sites")
  before = tab.texts(css("tbody tr"))
  remove_site(tab, "Moss")
  add_sites(tab, each("moss.example Twin", "www.fern.example Twin"))
  tab.click("Undo")
  expect table_names(tab) == ["Twin"] and tab.has_text(css("body"), "Moss couldn’t be put back")

  remove_site(tab, "Twin", has_entries: false)
  tab.click("Try again")
  expect tab.texts(css("tbody tr")) == before
}

test "an Undo puts back the sites that it can, when another tab has taken one's address" {
  tab = open_book(neighbors()[..3], at: "/sites")
  other = open_tab("/sites")
  for name in ["Ann", "Bo"] { tab.click(in_row(name, role(:checkbox))) }
  tab.click("Remove 2 sites")
  tab.click("Remove")
  wait(1s)
  add_sites(other, "ann.example Twin")
  wait(1s)
  tab.click("Undo")
  wait(1s)
  expect table_names(tab) == ["Bo", "Cy", "Twin"] and table_names(other) == table_names(tab)
}

test "an Undo doesn't overwrite a site that a backup has restored meanwhile" {
  tab = open_book([site_named("Moss", [(9, :same)])], at: "/sites")
  remove_site(tab, "Moss")
  tab.click("Guide & backup")
  restored = site_named("Moss", [(9, :same), (5, :changed)])
  restore_backup(tab, backup_of([restored]))
  tab.click("Undo")
  tab.visit("/sites/moss")
  expect tab.is_visible("2 visits")
}

test "a move isn't put back once its address has gone to another site" {
  tab = open_book([site_named("Moss", [(5, :moved("https://fern.example"))])], at: "/sites/moss")
  tab.click("Strike out")
  tab.click("Sites")
  add_sites(tab, "fern.example Fern")
  tab.click("Put it back")
  expect tab.texts(css("tbody small")) == ["fern.example", "moss.example"]
  expect tab.has_text(css("body"), "That address belongs to Fern")
}

test "a saved book in which two sites share an address can still be used, and says what to mend" {
  twin = Site { ..site_named("Twin", []), first_address: "http://www.bo.example" }
  tab = open_book([site_named("Bo", [(50, :same)]), twin])
  tab.click(in_row("Twin", "Same"))
  expect tab.is_visible("1 visit to go, about 3 minutes")
  expect tab.has_text(role(:alert), "Bo and Twin are the same site")

  tab.click("Sites")
  remove_site(tab, "Twin")
  expect not tab.is_visible(css(".alert"))
}

test "a saved site with two findings on a day is still read, and says what to mend" {
  tab = open_tab("/sites/moss")
  saved = json.encode(site_named("Moss", [(2, :same), (1, :failed)])).replace("20877", "20876")
  tab.store_file("sites/moss", saved.bytes)
  tab.reload()
  expect tab.has_text(role(:alert), "Moss has more than one finding for 2027-02-27.")
  tab.click(in_row("says nothing about changes", "Strike out"))
  expect tab.is_visible("1 visit") and not tab.is_visible(css(".alert"))
}

test "of two tabs that are both about to add an address, only the first can" {
  tabs = [open_book([], at: "/sites"), open_tab("/sites")]
  for tab in tabs { paste_sites(tab, "moss.example Moss") }

  tabs[0].click("Add 1 site")
  expect tabs[1].is_disabled("Add 0 sites") and table_names(tabs[1]) == ["Moss"]
}

test "a site that another tab saved at the same moment, at the same address, is pointed out" {
  tab = open_book([], at: "/sites")
  add_sites(tab, "moss.example Mine")
  tab.store_file("sites/moss", json.encode(site_named("Moss", [])).bytes)
  wait(1s)
  expect table_names(tab) == ["Mine", "Moss"]
    and tab.has_text(role(:alert), "Mine and Moss are the same")
}

test "two tabs that log different days of one site keep each other's visits" {
  one = open_book([site_named("Moss", [(9, :same)])], at: "/sites/moss")
  other = open_tab("/sites/moss")
  other.type("Day of the visit", "2027-02-27")
  one.click("Changed")
  other.click("Failed")
  wait(1s)
  expect one.texts(css(".ledger b")) == ["changed", "failed", "same"]
  expect other.texts(css(".ledger b")) == ["changed", "failed", "same"]
}

test "Undo puts back a visit that another tab logged while the question was open" {
  tab = open_book([site_named("Moss", [(9, :same)])], at: "/sites/moss")
  tab.click("Remove")
  open_tab("/").click("Changed")
  wait(1s)
  tab.click(css("dialog button", text: "Remove"))
  tab.click("Undo")
  tab.click("Moss")
  expect tab.texts(css(".ledger b")) == ["changed", "same"]
}
