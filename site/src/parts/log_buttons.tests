import test_tabs
import ../books { open_book, pressed, site_named }
import ../rules/site { Site }

with test_tabs

fn moved_and_changed() -> Site {
  site_named("Bo", [(50, :same), (0, :moved("https://new.example")), (0, :changed)])
}

test "a double click on Undo takes back the finding, and keeps the move" {
  tab = open_book([moved_and_changed()])
  tab.double_click("Undo")
  expect pressed(tab) == ["Moved"]
}
