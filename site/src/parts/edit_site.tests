import test_tabs { css, in_row, open_tab, role, wait }
import ../books {
  neighbors, open_book, open_three, round_names, saved_site, site_named, table_names,
}

with test_tabs

test "an edit shows in the round, and keeps a visit that another tab logged meanwhile" {
  tab = open_book(neighbors(), at: "/sites/cy")
  tab.click("Edit")
  tab.type("Name", " Cyril ")
  tab.type(css("[name=address]"), "cyril.example")
  tab.type("Minutes for a visit", "1")
  tab.type("Note", "See /now")
  open_tab("/").click(in_row("cy.example", "Changed"))
  wait(1s)
  tab.click("Save")
  expect tab.is_visible("2 visits")

  tab.click("Tonight")
  expect round_names(tab) == ["Bo", "Di", "Cyril", "Ann"]
  expect tab.is_visible("cyril.example") and tab.is_visible("See /now")
}

test "mending the first address of a site that has moved keeps its visits, and its latest address" {
  moss = site_named("Moss", [(9, :same), (6, :moved("https://fern.example")), (2, :failed)])
  tab = open_book([moss], at: "/sites/moss")
  visits = tab.texts(css(".ledger li"))
  tab.click("Edit")
  tab.type(css("[name=address]"), "mosses.example")
  tab.click("Save")
  expect visits.size == 3 and tab.texts(css(".ledger li")) == visits
  expect tab.texts(css(".addresses li")) == ["fern.example", "mosses.example"]
  expect tab.attribute(css(".site-link"), "href") == "https://fern.example"
}

test "an edit that's refused and then canceled changes nothing" {
  tab = open_book(neighbors(), at: "/sites/cy")
  tab.click("Edit")
  tab.type("Name", "Cyril")
  tab.type(css("[name=address]"), "bo.example")
  tab.click("Save")
  expect tab.has_text(role(:alert), "belongs to Bo")
  tab.click("Cancel")
  tab.click("Edit")
  expect tab.value("Name") == "Cy" and tab.value(css("[name=address]")) == "https://cy.example"
}

test "a site can be removed from its own page, and put back" {
  tab = open_book(neighbors(), at: "/sites/cy")
  tab.click("Remove")
  tab.click(css("dialog button", text: "Remove"))
  expect tab.is_visible("6 sites in the book") and tab.is_visible("Removed Cy.")
  tab.click("Undo")
  expect tab.is_visible("7 sites in the book")
}

test "an edit doesn't erase a note that another tab wrote while its dialog was open" {
  tab = open_book(neighbors(), at: "/sites/cy")
  other = open_tab("/sites/cy")
  tab.click("Edit")
  other.click("Edit")
  other.type("Note", "See /now")
  other.click("Save")
  wait(1s)
  tab.type("Minutes for a visit", "9")
  tab.click("Save")
  expect tab.is_visible("See /now")
}

test "two tabs that edit any two fields keep both edits, and the later wins if it's one field" {
  set_time_limit(120s)
  fields: List<Text> = ["Name", css("[name=address]"), "Minutes for a visit", "Note"]
  earlier: List<Text> = ["Cyril", "https://cyril.example", "1", "See /now"]
  later: List<Text> = ["Cyrus", "https://cyrus.example", "2", "See /log"]
  (first, second) = (each(0..4), each(0..4))
  tabs = [open_book(neighbors(), at: "/sites/cy"), open_tab("/sites/cy")]
  for tab in tabs { tab.click("Edit") }
  tabs[0].type(fields[first], earlier[first])
  tabs[1].type(fields[second], later[second])
  for tab in tabs {
    tab.click("Save")
    wait(1s)
  }

  var expected: List<Text> = ["Cy", "https://cy.example", "5", ""]
  expected[first] = earlier[first]
  expected[second] = later[second]
  tabs[0].click("Edit")
  expect fields.map(field => tabs[0].value(field)) == expected
}

test "a blank name becomes the address, and a note is trimmed and can be searched for" {
  tab = open_three(at: "/sites/cy")
  tab.click("Edit")
  tab.type("Name", "   ")
  tab.type("Note", "  Ferns and mosses  ")
  tab.click("Save")
  expect tab.texts(css("h1")) == ["cy.example"] and saved_site(tab, "cy").note == "Ferns and mosses"
  tab.click("Sites")
  tab.type(css("input[type=search]"), "ferns")
  expect table_names(tab) == ["cy.example"]
}
