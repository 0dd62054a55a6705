import test_tabs { css, open_tab, role }
import ../books { open_book, round_names, site_named }
import ../steps { add_sites, paste_sites, restore_on_phone, take_backup }

with test_tabs

test "a pasted list is previewed, added once, and still there after a reload" {
  tab = open_tab("/sites")
  paste_sites(tab, "moss.example Moss\nhttp://www.moss.example/\nann.example")
  expect tab.texts(css(".preview li")) == [
    "Moss https://moss.example",
    "ann.example https://ann.example",
    "Already listed: moss.example",
  ]
  tab.click("Add 2 sites")
  expect not tab.is_visible(role(:dialog))

  tab.reload()
  expect tab.is_visible("2 sites in the book")
  paste_sites(tab, "ann.example")
  expect tab.is_disabled("Add 0 sites")
}

test "a line that isn't an address stays to be mended" {
  tab = open_tab("/sites")
  paste_sites(tab, "moss.example\nann,example")
  tab.click("Add 1 site")
  expect tab.value("Addresses") == "ann,example"
  expect tab.texts(css(".preview li")) == [
    "No clear address in “ann,example”",
    "Give each line one address, and try starting it with https://.",
  ]
}

test "closing the dialog doesn't lose the list" {
  tab = open_tab("/sites")
  paste_sites(tab, "moss.example")
  tab.press("escape")
  tab.click("Add sites")
  expect tab.value("Addresses") == "moss.example"
}

test "nothing is added with an impossible length or date" {
  (field, entry) = each(
    ("Minutes for a visit", "0"),
    ("Minutes for a visit", ""),
    ("Last read on (if you know)", "2027-03-02"),
  )
  tab = open_tab("/sites")
  paste_sites(tab, "moss.example")
  tab.type(field, entry)
  tab.click("Add 1 site")
  expect tab.is_visible(role(:dialog)) and tab.is_visible("0 sites in the book")
}

test "sites that were last read today have been seen, and take none of the evening" {
  tab = open_book([site_named("Moss", [(100, :same)])])
  add_sites(tab, List.filled_by(10, i => "new{i}.example New").join("\n"), last_read: "2027-03-01")
  expect round_names(tab) == ["Moss"] and tab.is_visible("1 visit to go, about 3 minutes")
  expect tab.texts(css(".fresh-now")) == ["91%"]
  tab.click("Sites")
  expect tab.texts(css("tbody tr")).count(row => row.ends_with("not known yet today 0% 1")) == 10
}

test "the day that a site was last read says nothing of the days before, and is kept" {
  tab = open_book([], at: "/sites")
  add_sites(tab, "fern.example Fern", last_read: "2027-02-20")
  tab.click("Fern")
  for (date, button) in [("2026-12-01", "Same"), ("2027-02-20", "Failed")] {
    tab.type("Day of the visit", date)
    tab.click(button)
    expect tab.texts(css(".stats dd")) == [
      "not known yet",
      "Taken as monthly until two visits can be compared",
      "0",
      "9 days ago",
      "26% likely to have changed since",
    ]
  }

  tab.type("Day of the visit", "2027-03-01")
  tab.click("Changed")
  entries: List<Text> = [
    "Mar 1, 2027 changed after 9 days",
    "Feb 20, 2027 failed says nothing about changes",
    "Feb 20, 2027 last read says nothing of the days before",
    "Dec 1, 2026 same the first look, which starts the clock",
  ]
  expect tab.texts(css(".ledger li")) == entries

  phone = restore_on_phone(take_backup(tab))
  phone.click("Sites")
  phone.click("Fern")
  expect phone.texts(css(".ledger li")) == entries
}

test "a site that was last read today joins the round with a visit, and Undo takes back only that" {
  tab = open_book([site_named("Fern", [(100, :same), (0, :last_read)])])
  expect round_names(tab).is_empty() and tab.count(css(".alert")) == 0
  tab.visit("/sites/fern")
  tab.click(each("Changed", "Same", "Failed"))
  expect tab.texts(css(".stats dd")).first() == "not known yet"
  tab.click("Tonight")
  expect tab.texts(css(".why")) == ["0% likely changed · seen today · worth 0.0 days · 3 min"]
  tab.click("Undo")
  expect round_names(tab).is_empty()

  tab.visit("/sites/fern")
  expect tab.texts(css(".ledger b")) == ["last read", "same"]
  expect tab.count(css(".undo:disabled")) == 1
}

test "a line whose address has a comma in it stays to be mended, and says how" {
  line = each("https://moss.example/,Moss and Fern", "https://moss.example/map/1,2")
  tab = open_tab("/sites")
  paste_sites(tab, line)
  expect tab.is_disabled("Add 0 sites")
  tab.type("Addresses", "{line}\nann.example")
  tab.click("Add 1 site")
  expect tab.value("Addresses") == line
    and tab.texts(css(".preview li")) == [
      "A comma is inside the address in “{line}”",
      "Put a space after the comma, or write it as %2C.",
    ]
}

test "Edit and Moved still take an address that has a comma in it" {
  tab = open_book([site_named("Moss", [])], at: "/sites/moss")
  (opener, field) = each(("Edit", css("input[name=address]")), ("Moved", "New address"))
  tab.click(opener)
  tab.type(field, "https://moss.example/map/1,2")
  tab.press("enter")
  expect tab.attribute(css(".site-link"), "href") == "https://moss.example/map/1,2"
}

test "the advice on a line that's left isn't cut short on a phone" {
  tab = open_tab("/sites")
  tab.resize(360, 740)
  paste_sites(tab, "https://moss.example/,Moss\nno address")
  advice = css(".preview li.muted")
  expect tab.count(advice) == 2 and not tab.overflows_horizontally(advice)
}
