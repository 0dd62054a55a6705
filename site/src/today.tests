import test_tabs { open_blank_tab, wait }

// A test's clock starts at 09:00 UTC on March 1, which is 01:00 in Los Angeles.
test "the day is the keeper's own, and the small hours belong to the evening before"
    with test_tabs {
  (zone, date) = each(
    ("America/Los_Angeles", "Sunday, February 28, 2027"),
    ("Asia/Tokyo", "Monday, March 1, 2027"),
  )
  tab = open_blank_tab()
  tab.set_time_zone(zone)
  tab.visit("/")
  tab.click("Add sites")
  tab.type("Addresses", "moss.example")
  tab.click("Add 1 site")
  expect tab.is_visible(date)
}

// It's 04:30 on March 14 in New York, and 03:30 on April 4 in Sydney.
test "the day turns at four on the nights that the clocks change" with test_tabs {
  (zone, later, date) = each(
    ("America/New_York", 24h * 13 - 30m, "Sunday, March 14, 2027"),
    ("Australia/Sydney", 24h * 33 + 8h + 30m, "Saturday, April 3, 2027"),
  )
  tab = open_blank_tab()
  tab.set_time_zone(zone)
  wait(later)
  tab.visit("/")
  tab.click("Add sites")
  tab.type("Addresses", "moss.example")
  tab.click("Add 1 site")
  expect tab.is_visible(date)
}
