import test_tabs { open_blank_tab, wait }
import ./books { listed_as_put_off, march_1, open_three, round_names, saved_on }
import ./laptop { Laptop, Lid }

with test_tabs, WallClock, Lid = Laptop {}

// A test's clock starts at 09:00 UTC on March 1, which is 01:00 in Los Angeles.
test "the day is the keeper's own, and the small hours belong to the evening before" {
  (zone, date) = each(
    ("America/Los_Angeles", "Sunday, February 28, 2027"),
    ("Asia/Tokyo", "Monday, March 1, 2027"),
  )
  tab = open_blank_tab()
  tab.set_time_zone(zone)
  tab.visit("/")
  tab.click("Add sites")
  tab.type("Addresses", "moss.example")
  tab.click("Add 1 site")
  expect tab.is_visible(date)
}

// It's 04:30 on March 14 in New York, and 03:30 on April 4 in Sydney.
test "the day turns at four on the nights that the clocks change" {
  (zone, later, date) = each(
    ("America/New_York", 24h * 13 - 30m, "Sunday, March 14, 2027"),
    ("Australia/Sydney", 24h * 33 + 8h + 30m, "Saturday, April 3, 2027"),
  )
  tab = open_blank_tab()
  tab.set_time_zone(zone)
  wait(later)
  tab.visit("/")
  tab.click("Add sites")
  tab.type("Addresses", "moss.example")
  tab.click("Add 1 site")
  expect tab.is_visible(date)
}

test "a finding just after waking is for the new day, and keeps the day before's" {
  tab = open_three(at: "/sites/cy")
  tab.click("Changed")
  Lid.close_for(24h)
  tab.click("Same")
  expect saved_on(tab, "cy", march_1) == "changed" and saved_on(tab, "cy", march_1 + 1) == "same"
}

test "Tonight shows the new day within two seconds of waking" {
  tab = open_three()
  tab.press("c")
  Lid.close_for(24h)
  wait(2s)
  expect tab.is_visible("Tuesday, March 2, 2027") and round_names(tab) == ["Ada", "Busy"]
}

test "C just after waking logs the marked site for the new day" {
  tab = open_three()
  tab.press("c")
  Lid.close_for(24h)
  tab.press("c")
  expect saved_on(tab, "ada", march_1) == "" and saved_on(tab, "ada", march_1 + 1) == "changed"
}

test "N just after waking puts a site off until the real tomorrow" {
  tab = open_three()
  Lid.close_for(24h)
  tab.press("n")
  expect listed_as_put_off(tab) == ["Cy Until Mar 3, 2027"] and round_names(tab) == ["Ada", "Busy"]
}
