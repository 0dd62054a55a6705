import test_tabs { css, in_row, role }
import ../books { neighbors, open_book, site_named, table_names }
import ../rules/site { Site }
import ../steps { add_sites }

with test_tabs

test "each site's row has its figures" {
  tab = open_book(neighbors() + [site_named("Hal", [])], at: "/sites")
  expect tab.texts(css("tbody tr")) == [
    "Ann ann.example Probably fresh Ordinary – every 10 days 4 days ago 33% 4",
    "Bo bo.example Overdue Ordinary – every 5 months 50 days ago 28% 2",
    "Cy cy.example Probably fresh Ordinary – not known yet 20 days ago 49% 1",
    "Di di.example Unreachable Ordinary – not known yet 10 days ago 28% 2",
    "Ed ed.example Unreachable Ordinary – not known yet 60 days ago 86% 3",
    "Flo flo.example Gone Ordinary – not known yet 70 days ago – 5",
    "Gus gus.example Probably fresh Ordinary – not known yet yesterday 3% 1",
    "Hal hal.example Never seen Ordinary – not known yet never – 0",
  ]
}

test "sites sort by their figures, and are found by an address that they've left" {
  tab = open_book(
    neighbors() + [site_named("Ivy", [(30, :same), (9, :moved("https://new.example"))])],
    at: "/sites",
  )
  tab.click(role(:button, "Last seen"))
  expect table_names(tab) == ["Gus", "Ann", "Di", "Cy", "Ivy", "Bo", "Ed", "Flo"]
  tab.type(css("input[type=search]"), "ivy.example")
  expect tab.texts(css("tbody tr"))
    == ["Ivy new.example Probably changed Ordinary – not known yet 30 days ago 63% 2"]
}

test "removed sites can be put back, with their visits" {
  tab = open_book(neighbors(), at: "/sites")
  before = tab.texts(css("tbody tr"))
  tab.click(in_row("Ann", role(:checkbox)))
  tab.click(in_row("Flo", role(:checkbox)))
  tab.click("Remove 2 sites")
  tab.click("Remove")
  expect table_names(tab) == ["Bo", "Cy", "Di", "Ed", "Gus"]
  tab.click("Undo")
  expect tab.texts(css("tbody tr")) == before
}

test "the question counts all that would go, and declining keeps the sites selected" {
  tab = open_book(
    neighbors() + [site_named("Hal", []), site_named("Ivy", [(3, :last_read)])],
    at: "/sites",
  )
  for name in ["Ann", "Hal", "Ivy"] { tab.click(in_row(name, role(:checkbox))) }
  tab.click("Remove 3 sites")
  expect tab.has_text(role(:dialog), "3 sites and 5 entries would go")
  tab.click("Cancel")
  expect table_names(tab).size == 9 and tab.is_visible("Remove 3 sites")
}

test "a site that's added with the day it was last read starts its clock from then" {
  tab = open_book([], at: "/sites")
  expect tab.is_visible("There are no sites in the book yet.")
  add_sites(tab, "moss.example Moss", last_read: "2027-02-09")
  expect tab.texts(css("tbody tr"))
    == ["Moss moss.example Probably fresh Ordinary – not known yet 20 days ago 49% 1"]
}

fn mixed_book() -> List<Site> {
  [
    Site { ..site_named("Ann", []), importance: :minor, own_gap: 100 },
    site_named("Bo", []),
    Site { ..site_named("Cy", []), own_gap: 7 },
    Site { ..site_named("Di", []), importance: :favorite, own_gap: 30 },
  ]
}

test "the table shows importance and own gaps, and sorts by their values" {
  tab = open_book(mixed_book(), at: "/sites")
  expect tab.texts(css("tbody tr")) == [
    "Ann ann.example Never seen Minor 100 days not known yet never – 0",
    "Bo bo.example Never seen Ordinary – not known yet never – 0",
    "Cy cy.example Never seen Ordinary 7 days not known yet never – 0",
    "Di di.example Never seen Favorite 30 days not known yet never – 0",
  ]
  tab.click(css("th button", text: "Importance"))
  expect table_names(tab) == ["Di", "Bo", "Cy", "Ann"]
  tab.click(css("th button", text: "Own gap"))
  expect table_names(tab) == ["Cy", "Di", "Ann", "Bo"]
}

test "the table filters by importance" {
  tab = open_book(mixed_book(), at: "/sites")
  tab.click("Filter by Importance")
  tab.click("Ordinary")
  expect table_names(tab) == ["Bo", "Cy"]
  tab.click("Minor")
  expect table_names(tab) == ["Ann", "Bo", "Cy"]
}

test "on a tablet, every column shows without scrolling sideways" {
  set_time_limit(120s)
  long = Site {
    ..site_named("Long", [
      (9000, :same),
      (1500, :same),
      (9, :moved("https://long.example/{"a".repeat(150)}")),
    ]),
    name: "W".repeat(80),
    own_gap: 365,
  }

  tab = open_book(neighbors() + [long, site_named("Hal", [(30, :same)])], at: "/sites")
  for width in [820, 1024, 1180, 1220] {
    tab.resize(width, 1000)
    for label in ["Last seen", "Chance of a change", "Visits"] {
      heading = tab.bounding_box(css("th", text: label))
      expect heading.width > 0.0 and heading.x + heading.width <= F64(width)
    }

    for box in ["html", ".sites"] { expect not tab.overflows_horizontally(css(box)) }
  }
}
