import test_tabs { css, in_row, open_blank_tab, role, wait }
import ./books {
  at_mark, listed_as_put_off, march_1, open_book, open_three, round_names, saved_on, saved_site,
}
import ./laptop { Laptop, Lid, come_back_after }
import ./steps { add_sites, finish_move, paste_sites }

with test_tabs, WallClock, Lid = Laptop {}

// A test's clock starts at 09:00 UTC on March 1, which is 01:00 in Los Angeles.
test "the day is the keeper's own, and the small hours belong to the evening before" {
  (zone, date) = each(
    ("America/Los_Angeles", "Sunday, February 28, 2027"),
    ("Asia/Tokyo", "Monday, March 1, 2027"),
  )
  tab = open_blank_tab()
  tab.set_time_zone(zone)
  tab.visit("/")
  add_sites(tab, "moss.example")
  expect tab.is_visible(date)
}

// It's 04:30 on March 14 in New York, and 03:30 on April 4 in Sydney.
test "the day turns at four on the nights that the clocks change" {
  (zone, later, date) = each(
    ("America/New_York", 24h * 13 - 30m, "Sunday, March 14, 2027"),
    ("Australia/Sydney", 24h * 33 + 8h + 30m, "Saturday, April 3, 2027"),
  )
  tab = open_blank_tab()
  tab.set_time_zone(zone)
  wait(later)
  tab.visit("/")
  add_sites(tab, "moss.example")
  expect tab.is_visible(date)
}

test "a finding just after waking is for the new day, and keeps the day before's" {
  tab = open_three(at: "/sites/cy")
  tab.click("Changed")
  Lid.close_for(24h)
  tab.click("Same")
  expect saved_on(tab, "cy", march_1) == "changed" and saved_on(tab, "cy", march_1 + 1) == "same"
}

test "Tonight shows the new day within two seconds of waking" {
  tab = open_three()
  tab.press("c")
  Lid.close_for(24h)
  wait(2s)
  expect tab.is_visible("Tuesday, March 2, 2027") and round_names(tab) == ["Ada", "Busy"]
}

test "C just after waking logs the marked site for the new day" {
  tab = open_three()
  tab.press("c")
  Lid.close_for(24h)
  tab.press("c")
  expect saved_on(tab, "ada", march_1) == "" and saved_on(tab, "ada", march_1 + 1) == "changed"
}

test "N just after waking puts a site off until the real tomorrow" {
  tab = open_three()
  Lid.close_for(24h)
  tab.press("n")
  expect listed_as_put_off(tab) == ["Cy Until Mar 3, 2027"] and round_names(tab) == ["Ada", "Busy"]
}

// The next press comes either before the page has noticed, or after.
fn sleep_for(days: Int) {
  Lid.close_for(24h * days)
  if each(false, true) { wait(2s) }
}

test "however he logs a visit after a sleep, it's for the real day, and no other day changes" {
  set_time_limit(120s)
  (days, button) = each((1, "Changed"), (1, "Same"), (40, "Failed"), (1, "Moved"))
  on_its_page = each(false, true)
  tab = open_three()
  tab.click(in_row("Busy", "Changed"))
  if on_its_page { tab.click("Busy") }
  before = saved_site(tab, "busy").history.visits
  sleep_for(days)
  tab.click(if on_its_page { button } else { in_row("Busy", button) })
  if button == "Moved" { finish_move(tab, "new.example", by: "Log the move") }
  expect saved_on(tab, "busy", march_1 + days) == button.lower_ascii()
  expect saved_site(tab, "busy").history.through(march_1 + days - 1).visits == before
}

test "a key just after waking acts on the site that he saw marked, on the real day" {
  set_time_limit(120s)
  (keys, logged) = each(("c", "changed"), ("s", "same"), ("f", "failed"), ("m", "moved"), ("n", ""))
  tab = open_three()
  tab.press("j")
  Lid.close_for(24h)
  tab.press(keys)
  if keys == "m" { finish_move(tab, "new.example", by: "Log the move") }
  expect saved_on(tab, "ada", march_1) == "" and saved_on(tab, "ada", march_1 + 1) == logged
  expect listed_as_put_off(tab) == if keys == "n" { ["Ada Until Mar 3, 2027"] } else { [] }
  expect saved_on(tab, "cy", march_1 + 1) == ""
  expect at_mark(tab) == [if keys == "m" { "Ada" } else { "Busy" }]
}

test "a site that he turns to just after waking keeps the mark" {
  tab = open_three()
  Lid.close_for(24h)
  if each(false, true) { tab.press("j") } else { tab.click(in_row("Ada", css(".why"))) }
  wait(2s)
  expect tab.is_visible("Tuesday, March 2, 2027") and at_mark(tab) == ["Ada"]
}

test "a move whose dialog was left open is for the day on which it's logged" {
  tab = open_three()
  tab.click(in_row("Ada", "Moved"))
  sleep_for(1)
  finish_move(tab, "new.example", by: "Log the move")
  expect saved_on(tab, "ada", march_1) == "" and saved_on(tab, "ada", march_1 + 1) == "moved"
  expect at_mark(tab) == ["Ada"]
}

test "an earlier day that he chose outlasts a sleep, and the day that was today doesn't" {
  set_time_limit(120s)
  (date, meant, in_field) =
    each(("2027-02-28", march_1 - 1, "2027-02-28"), ("2027-03-01", march_1 + 1, "2027-03-02"))
  button = each("Same", "Moved")
  tab = open_three(at: "/sites/cy")
  for typed in ["2027-02-20", date] { tab.type("Day of the visit", typed) }
  sleep_for(1)
  tab.click(button)
  if button == "Moved" { finish_move(tab, "new.example", by: "Log the move") }
  expect saved_on(tab, "cy", meant) == button.lower_ascii()
  expect saved_site(tab, "cy").history.visits.size == 2
    and tab.value("Day of the visit") == in_field
}

test "a day that he typed too soon is today once it comes, and a blank field stays blank" {
  (typed, in_field) = each(("2027-03-02", "2027-03-03"), ("", ""))
  tab = open_three(at: "/sites/cy")
  tab.type("Day of the visit", typed)
  tab.focus("Edit")  // A field keeps what's typed for as long as it has the focus.
  for _ in 0..2 { come_back_after(24h) }
  expect tab.value("Day of the visit") == in_field
}

test "the mark goes back to the first line when the day turns" {
  tab = open_three()
  tab.press("j")
  come_back_after(24h)
  expect at_mark(tab) == ["Cy"]
}

test "after a sleep, Undo and U leave the day before alone" {
  tab = open_three()
  tab.press("c")
  Lid.close_for(24h)
  if each(false, true) { tab.press("u") } else { tab.click(in_row("Cy", "Undo")) }
  expect saved_on(tab, "cy", march_1) == "changed" and tab.is_visible("Tuesday, March 2, 2027")
}

test "after a sleep, a site can be put off from the real tomorrow to 90 days ahead" {
  (date, until) = each(("2027-03-02", none), ("2027-05-31", some(march_1 + 91)))
  tab = open_three(at: "/sites/cy")
  tab.type("Put off until", date)
  sleep_for(1)
  tab.click("Put off")
  expect saved_site(tab, "cy").put_off_until == until
  expect tab.is_visible(role(:alert)) == (until is none)
}

test "after a sleep, Not tonight is until the real tomorrow" {
  tab = open_three()
  sleep_for(1)
  tab.click(in_row("Ada", "Not tonight"))
  expect listed_as_put_off(tab) == ["Ada Until Mar 3, 2027"]
}

test "after a sleep, a site is added on the real day" {
  tab = open_book([])
  paste_sites(tab, "moss.example")
  sleep_for(1)
  tab.click("Add 1 site")
  id = (tab.attribute(css(".stop"), "id") else "").replace("stop-", "")
  expect saved_site(tab, id).added == march_1 + 1
}
