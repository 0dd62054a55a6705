import test_tabs { open_blank_tab }

// A test's clock starts at 09:00 UTC on March 1, which is 01:00 in Los Angeles.
test "the day is the keeper's own, and the small hours belong to the evening before"
    with test_tabs {
  (zone, date) = each(
    ("America/Los_Angeles", "Sunday, February 28, 2027"),
    ("Asia/Tokyo", "Monday, March 1, 2027"),
  )
  tab = open_blank_tab()
  tab.set_time_zone(zone)
  tab.visit("/")
  tab.click("Add sites")
  tab.type("Addresses", "moss.example")
  tab.click("Add 1 site")
  expect tab.is_visible(date)
}
