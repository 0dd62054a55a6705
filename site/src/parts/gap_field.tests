import test_tabs { open_tab, role, wait }
import ../books { cy, open_book, site_named }
import ../rules/site { Site }
import ../steps { edit_site }

with test_tabs

const field = "Own gap, in days"

test "a site's page shows the gap that applies, and only a blank one follows the book's" {
  tab = open_book([cy(), Site { ..site_named("Jo", [(20, :same)]), own_gap: 45 }])
  tab.type("Maximum gap, in days", "19")
  tab.press("enter")
  tab.visit("/sites/cy")
  expect tab.is_visible("Maximum gap: 19 days, the book’s") and tab.is_visible("Overdue")
  tab.visit("/sites/jo")
  expect tab.is_visible("Maximum gap: 45 days, its own") and not tab.is_visible("Overdue")
}

test "Edit refuses a gap that isn't 7 to 365 whole days, and says so" {
  tab = open_book([Site { ..cy(), own_gap: 45 }], at: "/sites/cy")
  for typed in ["6", "366", "7.5"] {
    tab.click("Edit")
    expect tab.value(field) == "45"
    tab.type(field, typed)
    tab.click("Save")
    expect tab.has_text(role(:alert), "from 7 to 365 whole days")
    tab.click("Cancel")
  }

  for typed in ["7", "365"] {
    edit_site(tab, "cy", field, typed)
    expect tab.is_visible("Maximum gap: {typed} days, its own")
  }
}

test "an edit keeps the importance and gap that another tab set while its dialog was open" {
  tab = open_book([cy()], at: "/sites/cy")
  tab.click("Edit")
  other = open_tab("/")
  edit_site(other, "cy", "Importance", "Minor")
  edit_site(other, "cy", field, "14")
  wait(1s)
  tab.type("Note", "See /now")
  tab.click("Save")
  expect tab.is_visible("See /now") and tab.is_visible("Minor")
  expect tab.is_visible("Maximum gap: 14 days, its own")
}
