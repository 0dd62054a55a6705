import test_tabs { css, in_row, open_tab, wait }
import ../books { ada, cy, neighbors, open_book, pressed, round_names, site_named }
import ../laptop { Laptop, Lid, come_back_after }
import ../rules/site { Aim, Site }
import ../steps { edit_site }
import ../today { WallClock }

with test_tabs, WallClock, Lid = Laptop {}

test "the round is in order, and says why each site is in it" {
  tab = open_book(neighbors(), aim: :changes)
  expect tab.is_visible("Monday, March 1, 2027")
  expect round_names(tab) == ["Bo", "Di", "Ann", "Cy"]
  expect tab.texts(css(".why")) == [
    "Overdue 28% likely changed · seen 50 days ago · 10 min",
    "Retry 28% likely changed · seen 10 days ago · 3 min",
    "33% likely changed · seen 4 days ago · 2 min",
    "49% likely changed · seen 20 days ago · 5 min",
  ]
  expect tab.is_visible("4 visits to go, about 20 minutes")
  expect tab.attribute("bo.example", "href") == "https://bo.example"
}

test "overdue sites go by the days past their own gaps, whatever their importance" {
  tab = open_book(
    [
      site_named("Al", [(50, :same)]),
      Site { ..site_named("Bo", [(50, :same)]), importance: :favorite },
      Site { ..site_named("Ivy", [(15, :same)]), importance: :minor, own_gap: 7 },
      Site { ..site_named("Jo", [(100, :same)]), own_gap: 180 },
      Site { ..site_named("Kit", [(7, :same)]), own_gap: 7 },
    ],
    aim: each(Aim.all),
  )
  expect round_names(tab) == ["Ivy", "Bo", "Al", "Jo", "Kit"]
  expect tab.texts(css(".why")).map(why => why.starts_with("Overdue"))
    == [true, true, true, false, false]
  tab.type("Time to spend", "5")
  expect round_names(tab) == ["Ivy"]

  tab.type("Time to spend", "30")
  edit_site(tab, "jo", "Own gap, in days", "")
  expect round_names(tab)[0] == "Jo" and tab.texts(css(".why"))[0].starts_with("Overdue")
}

test "neither importance nor a short gap brings a retry forward, or a gone site back" {
  var sites = neighbors()[2..6].map(site => Site { ..site, importance: :favorite, minutes: 3 })
  sites[1].importance = :minor
  for edit site in sites[2..] { site.own_gap = 7 }
  tab = open_book(sites)
  expect round_names(tab) == ["Di", "Cy"] and tab.texts(css(".why"))[0].starts_with("Retry")
  expect tab.texts(css("aside li")) == ["Di Retry due tonight", "Ed Retry due in 3 days"]
  tab.visit("/sites/flo")
  expect tab.is_visible("Gone")
}

test "a favorite goes ahead under either aim, and its figures stay as they were" {
  aim = each(Aim.all)
  worth = if aim is :freshness { " · worth 2.1 days" } else { "" }
  figures = "35% likely changed · seen 13 days ago{worth} · 3 min"
  tab = open_book([ada(), cy()], aim: aim)
  expect round_names(tab) == ["Cy", "Ada"] and tab.texts(css(".why"))[1] == figures
  edit_site(tab, "ada", "Importance", "Favorite")
  expect round_names(tab) == ["Ada", "Cy"] and tab.texts(css(".why"))[0] == "Favorite {figures}"
}

test "a minor site goes behind, and even a favorite needs a one in ten chance" {
  gus = Site { ..site_named("Gus", [(1, :same)]), importance: :favorite }
  tab = open_book([ada(), cy(), gus], aim: each(Aim.all))
  edit_site(tab, "cy", "Importance", "Minor")
  expect round_names(tab) == ["Ada", "Cy"]
}

test "sites that tie in every other way go by name, whatever their capitals or ids" {
  ago = each(20, 50)
  sites = [("a", "Zed"), ("b", "moss"), ("c", "Ann")].map(((id, name)) => Site {
    ..site_named(name, [(ago, :same)]),
    id,
  })

  expect round_names(open_book(sites)) == ["Ann", "moss", "Zed"]
}

test "the round follows the evening and the maximum gap, which are remembered" {
  tab = open_book(neighbors())
  tab.type("Time to spend", "15")
  expect round_names(tab) == ["Bo", "Di", "Ann"]
  tab.type("Maximum gap, in days", "19")
  tab.press("enter")
  expect round_names(tab) == ["Bo", "Cy"]

  tab.type("Maximum gap, in days", "2")
  tab.press("enter")
  tab.reload()
  expect round_names(tab) == ["Bo", "Cy"] and tab.value("Maximum gap, in days") == "19"
}

test "a visit is logged once however often it's clicked, and can be corrected or taken back" {
  tab = open_book(neighbors(), aim: :changes)
  tab.double_click(in_row("bo.example", "Same"))
  expect pressed(tab) == ["Same"] and round_names(tab) == ["Bo", "Di", "Ann", "Cy"]
  expect tab.is_visible("3 visits to go, about 10 minutes")

  tab.click(in_row("bo.example", "Failed"))
  tab.reload()
  expect pressed(tab) == ["Failed"]
  tab.click(in_row("bo.example", "Undo"))
  expect pressed(tab).is_empty() and tab.is_visible("4 visits to go, about 20 minutes")
}

test "a round lasts past midnight, and the next day's is planned from it" {
  tab = open_book([site_named("Bo", [(50, :same)]), site_named("Cy", [(60, :same)])])
  tab.click(in_row("bo.example", "Same"))
  tab.click(in_row("cy.example", "Failed"))
  come_back_after(18h)
  expect tab.is_visible("That’s the round done")

  come_back_after(2h)
  expect round_names(tab) == ["Cy"] and pressed(tab).is_empty()
  expect tab.texts(css(".why"))
    == ["Overdue Retry 87% likely changed · seen 61 days ago · worth 18.1 days · 3 min"]
}

test "two tabs share one round" {
  one = open_book(neighbors(), aim: :changes)
  other = open_tab("/")
  one.click(in_row("bo.example", "Changed"))
  other.click(in_row("di.example", "Same"))
  one.click(in_row("ann.example", "Failed"))
  wait(1s)
  expect pressed(one) == ["Changed", "Same", "Failed"] and pressed(other) == pressed(one)
}

test "a site that's put off in one tab keeps its day through an edit that's open in another" {
  one = open_book(neighbors(), aim: :changes)
  other = open_tab("/sites/cy")
  other.click("Edit")
  other.type("Note", "Back in May")
  one.click(in_row("cy.example", "Not tonight"))
  other.click("Save")
  wait(1s)
  expect other.is_visible("Back in May") and other.is_visible("Put off until Mar 2, 2027")
  expect round_names(one) == ["Bo", "Di", "Ann"]
}

test "an evening with nothing to do says so" {
  tab = open_book([site_named("Gus", [(1, :same)])])
  expect round_names(tab).is_empty() and tab.has_text(css(".empty"), "No site needs a visit")
}
