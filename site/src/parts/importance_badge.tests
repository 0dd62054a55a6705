import test_tabs { css }
import ../books { ada, cy, open_book, round_names, site_named }
import ../rules/site { Aim, Site }
import ../steps { edit_site }

with test_tabs

test "a favorite goes ahead under either aim, and its figures stay as they were" {
  aim = each(Aim.all)
  worth = if aim is :freshness { " · worth 2.1 days" } else { "" }
  figures = "35% likely changed · seen 13 days ago{worth} · 3 min"
  tab = open_book([ada(), cy()], aim: aim)
  expect round_names(tab) == ["Cy", "Ada"] and tab.texts(css(".why"))[1] == figures
  edit_site(tab, "ada", "Importance", "Favorite")
  expect round_names(tab) == ["Ada", "Cy"] and tab.texts(css(".why"))[0] == "Favorite {figures}"
  tab.click("Ada")
  expect tab.texts(css(".importance")) == ["Favorite"]
}

test "a minor site goes behind, and even a favorite needs a one in ten chance" {
  gus = Site { ..site_named("Gus", [(1, :same)]), importance: :favorite }
  tab = open_book([ada(), cy(), gus], aim: each(Aim.all))
  edit_site(tab, "cy", "Importance", "Minor")
  expect round_names(tab) == ["Ada", "Cy"] and tab.texts(css(".importance")) == ["Minor"]
  tab.click("Cy")
  expect tab.texts(css(".importance")) == ["Minor"]
  tab.visit("/sites/ada")
  expect tab.is_visible("Edit") and tab.count(css(".importance")) == 0
}

test "sites that tie in every other way go by name, whatever their capitals or ids" {
  ago = each(20, 50)
  sites = [("a", "Zed"), ("b", "moss"), ("c", "Ann")].map(((id, name)) => Site {
    ..site_named(name, [(ago, :same)]),
    id,
  })

  expect round_names(open_book(sites)) == ["Ann", "moss", "Zed"]
}
