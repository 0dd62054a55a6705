import test_tabs { css }
import ../books { cy, open_book }

with test_tabs

test "a line's buttons fit their words in one row, and stay in place when one is pressed" {
  set_time_limit(120s)
  tab = open_book([cy()])
  tab.resize(each(320, 390, 1280), 900)
  (failed, not_tonight) = (tab.bounding_box("Failed"), tab.bounding_box("Not tonight"))
  expect not_tonight.x >= failed.x + failed.width and not_tonight.y == failed.y
  for target in ["Changed", "Not tonight", css(".stop")] {
    expect not tab.overflows_horizontally(target)
  }

  tab.click("Same")
  expect tab.bounding_box("Failed") == failed
}
