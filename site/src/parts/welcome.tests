import test_tabs { css, open_tab }
import ../books { round_names }
import ../steps { add_sites }

with test_tabs

test "the sample can be tried, and removing it leaves the keeper's own sites" {
  tab = open_tab("/")
  tab.click("Try a sample book")
  expect round_names(tab).size > 5

  add_sites(tab, "mine.example Mine")
  tab.click("Remove the sample")
  expect round_names(tab) == ["Mine"] and not tab.is_visible("Remove the sample")
  expect tab.texts(css(".why")) == ["Never seen · worth 30.0 days · 3 min"]
}
