import test_tabs { css, open_tab }
import ../books { backup_of, neighbors, open_book, site_named }
import ../rules/site { Settings }
import ../steps { restore_backup }

with test_tabs

test "the town has every site that isn't gone, brightest first" {
  tab = open_book(neighbors().filter(site => site.name != "Di"), at: "/freshness")
  tips = List.filled_by(
    tab.count(css(".houses a")),
    i => tab.attribute(css(".houses a:nth-child({i + 1})"), "data-tip") else "",
  )
  expect tips == ["Ed: 86%", "Cy: 49%", "Ann: 33%", "Bo: 28%", "Gus: 3%"]
  expect tab.count(css(".houses a:first-child .lit")) == 4
}

test "a town of more than 600 leaves out the darkest" {
  set_time_limit(120s)
  sites = List.filled_by(601, n => site_named("S{n}", [(if n == 600 { 1 } else { 20 }, :same)]))
  tab = open_tab("/about")
  restore_backup(tab, backup_of(sites, settings: Settings { max_gap: 180 }))
  tab.click("Freshness")
  expect tab.count(css(".houses a")) == 600
  expect tab.has_text(css(".town"), "These are the brightest 600.")
  expect [599, 600].map(n => tab.count(css(".houses a[aria-label=S{n}]"))) == [1, 0]
}
