import test_tabs { css }
import ../books { neighbors, open_book }

test "the town has every site that isn't gone, brightest first" with test_tabs {
  tab = open_book(neighbors().filter(site => site.name != "Di"), at: "/freshness")
  tips = List.filled_by(
    tab.count(css(".houses a")),
    i => tab.attribute(css(".houses a:nth-child({i + 1})"), "data-tip") else "",
  )
  expect tips == ["Ed: 86%", "Cy: 49%", "Ann: 33%", "Bo: 28%", "Gus: 3%"]
  expect tab.count(css(".houses a:first-child .lit")) == 4
}
