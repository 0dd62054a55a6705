import test_tabs { css, open_tab, role, wait }
import ../books { cy, neighbors, open_book, round_names, site_named }
import ../rules/site { Aim, Site }
import ../steps { edit_site }

with test_tabs

const field = "Own gap, in days"

test "overdue sites go by the days past their own gaps, whatever their importance" {
  tab = open_book(
    [
      site_named("Al", [(50, :same)]),
      Site { ..site_named("Bo", [(50, :same)]), importance: :favorite },
      Site { ..site_named("Ivy", [(15, :same)]), importance: :minor, own_gap: 7 },
      Site { ..site_named("Jo", [(100, :same)]), own_gap: 180 },
      Site { ..site_named("Kit", [(7, :same)]), own_gap: 7 },
    ],
    aim: each(Aim.all),
  )
  expect round_names(tab) == ["Ivy", "Bo", "Al", "Jo", "Kit"]
  expect tab.texts(css(".why")).map(why => why.starts_with("Overdue"))
    == [true, true, true, false, false]
  tab.type("Time to spend", "5")
  expect round_names(tab) == ["Ivy"]

  tab.type("Time to spend", "30")
  edit_site(tab, "jo", field, "")
  expect round_names(tab)[0] == "Jo" and tab.texts(css(".why"))[0].starts_with("Overdue")
}

test "neither importance nor a short gap brings a retry forward, or a gone site back" {
  var sites = neighbors()[2..6].map(site => Site { ..site, importance: :favorite, minutes: 3 })
  sites[1].importance = :minor
  for edit site in sites[2..] { site.own_gap = 7 }
  tab = open_book(sites)
  expect round_names(tab) == ["Di", "Cy"] and tab.texts(css(".why"))[0].starts_with("Retry")
  expect tab.texts(css("aside li")) == ["Di Retry due tonight", "Ed Retry due in 3 days"]
  tab.visit("/sites/flo")
  expect tab.is_visible("Gone")
}

test "a site's page shows the gap that applies, and only a blank one follows the book's" {
  tab = open_book([cy(), Site { ..site_named("Jo", [(20, :same)]), own_gap: 45 }])
  tab.type("Maximum gap, in days", "19")
  tab.press("enter")
  tab.visit("/sites/cy")
  expect tab.is_visible("Maximum gap: 19 days, the book’s") and tab.is_visible("Overdue")
  tab.visit("/sites/jo")
  expect tab.is_visible("Maximum gap: 45 days, its own") and not tab.is_visible("Overdue")
}

test "Edit refuses a gap that isn't 7 to 365 whole days, and says so" {
  tab = open_book([Site { ..cy(), own_gap: 45 }], at: "/sites/cy")
  for typed in ["6", "366", "7.5"] {
    tab.click("Edit")
    expect tab.value(field) == "45"
    tab.type(field, typed)
    tab.click("Save")
    expect tab.has_text(role(:alert), "from 7 to 365 whole days")
    tab.click("Cancel")
  }

  for typed in ["7", "365"] {
    edit_site(tab, "cy", field, typed)
    expect tab.is_visible("Maximum gap: {typed} days, its own")
  }
}

test "an edit keeps the importance and gap that another tab set while its dialog was open" {
  tab = open_book([cy()], at: "/sites/cy")
  tab.click("Edit")
  other = open_tab("/")
  edit_site(other, "cy", "Importance", "Minor")
  edit_site(other, "cy", field, "14")
  wait(1s)
  tab.type("Note", "See /now")
  tab.click("Save")
  expect tab.is_visible("See /now") and tab.is_visible("Minor")
  expect tab.is_visible("Maximum gap: 14 days, its own")
}
