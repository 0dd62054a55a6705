import test_tabs { css, in_row }
import test_tabs
import ../books {
  at_mark, busy, cy, march_1, open_book, open_three, pressed, saved_on, saved_site, site_named,
}
import ../rules/site { Site }

with test_tabs

fn moved_and_changed() -> Site {
  site_named("Bo", [(50, :same), (0, :moved("https://new.example")), (0, :changed)])
}

test "a double click on Undo takes back the finding, and keeps the move" {
  tab = open_book([moved_and_changed()])
  tab.double_click("Undo")
  expect pressed(tab) == ["Moved"]
}

test "a double click on any button that changes a site's visits does what one click does" {
  set_time_limit(120s)
  target = each("Changed", "Same", "Failed", "Undo", in_row("after 50 days", "Strike out"))
  var ledgers = List<List<Text>>()
  for is_double in [false, true] {
    tab = open_book([moved_and_changed()], at: "/sites/bo")
    if is_double { tab.double_click(target) } else { tab.click(target) }
    ledgers.push(tab.texts(css(".ledger li")))
  }

  expect ledgers[1] == ledgers[0] and ledgers[0].has("Mar 1, 2027 moved to new.example")
}

test "a line's buttons fit their words in one row, and stay in place when one is pressed" {
  set_time_limit(120s)
  tab = open_book([cy()])
  tab.resize(each(320, 390, 1280), 900)
  (failed, not_tonight) = (tab.bounding_box("Failed"), tab.bounding_box("Not tonight"))
  expect not_tonight.x >= failed.x + failed.width and not_tonight.y == failed.y
  for target in ["Changed", "Not tonight", css(".stop")] {
    expect not tab.overflows_horizontally(target)
  }

  tab.click("Same")
  expect tab.bounding_box("Failed") == failed
}

test "Undo after a slip gives an earlier day its finding back" {
  tab = open_three(at: "/sites/busy")
  tab.type("Day of the visit", "2027-02-26")
  for button in ["Same", "Undo"] { tab.click(button) }
  expect saved_site(tab, "busy") == busy() and pressed(tab) == ["Changed"]
  expect tab.is_visible("6 visits")
}

test "U gives back the finding that was replaced, with the mark, and then takes that back" {
  tab = open_three()
  for key in ["c", "k", "s", "u"] { tab.press(key) }
  expect saved_on(tab, "cy", march_1) == "changed" and at_mark(tab) == ["Cy"]
  tab.press("u")
  expect saved_on(tab, "cy", march_1) == "" and at_mark(tab) == ["Cy"]
}

test "Undo after a failure puts the finding back before the move" {
  tab = open_three(at: "/sites/cy")
  for button in ["Changed", "Moved"] { tab.click(button) }
  tab.type("New address", "new.example")
  for button in ["Log the move", "Failed"] { tab.click(button) }
  expect tab.is_visible(css(".outage"))
  tab.click("Undo")
  expect saved_on(tab, "cy", march_1) == "changed moved"
  expect tab.texts(css(".stats dd")).has("today") and not tab.is_visible(css(".outage"))
}
