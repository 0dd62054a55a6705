import test_tabs { BrowserTab, css, in_row, open_tab }
import ../books {
  ada, at_mark, backup_of, busy, cy, listed_as_put_off, march_1, neighbors, open_book,
  open_short_evening, pressed, round_names, site_named,
}
import ../laptop { Laptop, Lid, come_back_after }
import ../rules/history { Outcome }
import ../rules/site { Settings, Site }
import ../steps {
  edit_site, log_move, put_off_until, restore_backup, restore_on_phone, take_backup,
}
import ../today { WallClock }

with test_tabs, WallClock, Lid = Laptop {}

fn absence_on_page(tab: BrowserTab, id: Str) -> List<Text> {
  tab.visit("/sites/{id}")
  said = tab.texts(css(".absence"))
  tab.visit("/")
  said
}

test "N puts the marked site off until tomorrow, and isn't a visit" {
  tab = open_short_evening([ada(), busy(), cy()])
  expect round_names(tab) == ["Cy", "Ada"] and tab.texts(css(".fresh-now")) == ["50%"]
  tab.press("n")
  expect round_names(tab) == ["Ada", "Busy"] and at_mark(tab) == ["Ada"]
  expect listed_as_put_off(tab) == ["Cy Until Mar 2, 2027"]
  expect tab.texts(css(".fresh-now")) == ["50%"]
  tab.click("Cy")
  expect tab.count(css(".ledger li")) == 1

  tab.click("Tonight")
  come_back_after(24h)
  expect round_names(tab) == ["Cy", "Ada"] and listed_as_put_off(tab).is_empty()
  expect tab.texts(css(".why"))[0].starts_with("50% likely changed · seen 21 days ago")
}

test "a site that's put off for tonight can be brought back from the list" {
  tab = open_short_evening([ada(), busy(), cy()])
  put_off_until(tab, "ada", "2027-03-08")
  tab.click(in_row("cy.example", "Not tonight"))
  expect round_names(tab) == ["Busy"]
  expect listed_as_put_off(tab) == ["Cy Until Mar 2, 2027", "Ada Until Mar 8, 2027"]
  tab.click(in_row("Cy", "Bring back"))
  expect round_names(tab) == ["Cy", "Busy"]
}

test "however he puts a site off, the mark goes on past those he skipped, and U takes nothing back" {
  set_time_limit(120s)
  tab = open_book(neighbors(), aim: :changes)
  for key in ["s", "j"] { tab.press(key) }
  target = in_row("ann.example", "Not tonight")
  match each("n", "click", "double click", "enter") {
    "n" => tab.press("n")
    "click" => tab.click(target)
    "double click" => tab.double_click(target)
    else => tab.press_in(target, "enter")
  }

  expect round_names(tab) == ["Bo", "Di", "Cy"] and at_mark(tab) == ["Cy"]
  for key in ["u", "n"] { tab.press(key) }
  expect round_names(tab) == ["Bo", "Di"] and at_mark(tab) == ["Di"]
  for key in ["n", "n", "u"] { tab.press(key) }
  expect round_names(tab) == ["Bo"] and at_mark(tab).is_empty() and pressed(tab) == ["Same"]
}

test "a site that has been visited tonight can't be put off from the round" {
  tab = open_book([
    site_named("Bo", [
      (20, :same),
      (0, each(Outcome.failed, Outcome.moved("https://new.example"))),
    ]),
  ])
  for key in ["k", "n"] { tab.press(key) }
  expect at_mark(tab) == ["Bo"] and listed_as_put_off(tab).is_empty()
  expect not tab.is_visible("Not tonight")

  tab.double_click("Undo")
  expect tab.is_visible("Not tonight") and listed_as_put_off(tab).is_empty()
}

test "an overdue site that's put off still comes first, says why, and keeps any later day" {
  tab = open_book(neighbors(), aim: :changes)
  expect tab.count(css(".stays")) == 0
  tab.press("n")
  expect round_names(tab) == ["Bo", "Di", "Ann", "Cy"] and at_mark(tab) == ["Di"]
  expect tab.has_text(css("#stop-bo .stays"), "past its maximum gap, so it stays")

  put_off_until(tab, "bo", "2027-05-01")
  tab.click(in_row("bo.example", "Not tonight"))
  expect listed_as_put_off(tab)
    == ["Bo Until May 1, 2027 It’s past its maximum gap, so it still comes first."]
}

test "a site that's put off from its page is out of the round until that day" {
  set_time_limit(120s)
  tab = open_short_evening([ada(), busy(), cy()])
  put_off_until(tab, "cy", "2027-03-08")
  come_back_after(24h * 6)
  expect tab.is_visible("Sunday, March 7, 2027") and round_names(tab) == ["Ada", "Busy"]
  expect absence_on_page(tab, "cy") == ["Put off until Mar 8, 2027"]
  come_back_after(24h)
  expect round_names(tab) == ["Cy", "Ada"] and absence_on_page(tab, "cy").is_empty()
  expect tab.texts(css(".why"))[0]
    == "59% likely changed · seen 27 days ago · worth 6.8 days · 3 min"
}

test "only a day from tomorrow to 90 days ahead is taken, and it replaces the last" {
  tab = open_short_evening([ada()])
  tab.visit("/sites/ada")
  for (good, shown) in [("2027-05-30", "May 30"), ("2027-03-02", "Mar 2")] {
    saved = tab.stored_file("sites/ada")
    for bad in ["2027-02-28", "2027-03-01", "2027-05-31", ""] {
      tab.type("Put off until", bad)
      tab.click("Put off")
      expect tab.texts(css("aside [role=alert]"))
        == ["Choose a day from tomorrow to 90 days ahead."]
      expect tab.stored_file("sites/ada") == saved
    }

    tab.type("Put off until", good)
    tab.click("Put off")
    expect tab.texts(css(".absence")) == ["Put off until {shown}, 2027"]
    expect tab.count(css("aside [role=alert]")) == 0
  }
}

test "a site's page brings it back at once" {
  tab = open_short_evening([ada(), busy(), cy()])
  put_off_until(tab, "cy", "2027-03-08")
  tab.visit("/sites/cy")
  tab.click("Bring back")
  expect absence_on_page(tab, "cy").is_empty() and round_names(tab) == ["Cy", "Ada"]
}

test "putting a site off lowers the forecast with the rounds, and no other figure" {
  tab = open_short_evening([cy()])
  tab.visit("/freshness")
  expect tab.texts(css(".stats dd"))[..3] == ["51%", "94%", "32%"]
  put_off_until(tab, "cy", "2027-03-16")
  expect tab.texts(css(".stats dd"))[..3] == ["51%", "32%", "32%"]
}

test "today's visit to a site that's put off shows in the round, and the day stands" {
  tab = open_short_evening([ada(), busy(), cy()])
  put_off_until(tab, "cy", "2027-03-08")
  tab.visit("/sites/cy")
  tab.click("Changed")
  expect absence_on_page(tab, "cy") == ["Put off until Mar 8, 2027"]
  expect round_names(tab) == ["Cy", "Ada"] and tab.texts(css(".done .name")) == ["Cy"]
  tab.click(in_row("cy.example", "Undo"))
  expect round_names(tab) == ["Ada", "Busy"]
}

test "the day outlasts a move, an edit, Undo after Remove, a reload and a backup" {
  tab = open_short_evening([ada(), cy()])
  put_off_until(tab, "cy", "2027-03-08")
  edit_site(tab, "cy", "Note", "Back in May")
  tab.visit("/sites/cy")
  tab.type("Day of the visit", "2027-02-27")
  log_move(tab, "cyril.example", by: "Log the move")
  for target in ["Remove", css("dialog button", text: "Remove"), "Undo"] { tab.click(target) }
  tab.reload()

  phone = restore_on_phone(take_backup(tab))
  expect absence_on_page(phone, "cy") == ["Put off until Mar 8, 2027"]
  expect round_names(phone) == ["Ada"]
}

// The page wrote this before a site could be put off.
const old_cy = `{"id":"cy","name":"Cy","first_address":"https://cy.example","added":20858,"minutes":3,"note":"","history":{"visits":[{"day":20858,"outcome":"same"}]},"importance":"ordinary"}`

test "an old book or backup has nothing put off" {
  tab = open_short_evening([cy()])
  put_off_until(tab, "cy", "2027-03-08")
  if each(false, true) {
    tab.store_file("sites/cy", old_cy.bytes)
  } else {
    tab.visit("/about")
    opening = `{"settings":{"evening":6,"max_gap":180,"aim":"freshness"},"sites":[`
    restore_backup(tab, opening + old_cy + "]}")
  }

  expect absence_on_page(tab, "cy").is_empty() and round_names(tab) == ["Cy"]
}

test "a site is back in the round once it passes its gap, as its page warns" {
  tab = open_short_evening([ada(), busy(), cy()])
  edit_site(tab, "cy", "Own gap, in days", "21")
  put_off_until(tab, "cy", "2027-05-01")
  come_back_after(24h)
  expect absence_on_page(tab, "cy") == [
    "Put off until May 1, 2027 It’s back on Mar 3, 2027, as it will be past its maximum gap. To keep it out, give it a longer gap with Edit.",
  ]
  expect round_names(tab) == ["Ada", "Busy"]
  come_back_after(24h)
  expect absence_on_page(tab, "cy")[0].contains("past its maximum gap, so it still comes first.")
  expect round_names(tab) == ["Cy", "Ada"]
  edit_site(tab, "cy", "Own gap, in days", "90")
  expect absence_on_page(tab, "cy") == ["Put off until May 1, 2027"]
  expect round_names(tab) == ["Ada", "Busy"]
}

test "Tonight lists what's put off, soonest back first and then by name" {
  set_time_limit(120s)
  tab = open_short_evening([ada(), busy(), cy()])
  expect listed_as_put_off(tab).is_empty()
  for (id, date) in [("cy", "2027-03-08"), ("busy", "2027-03-08"), ("ada", "2027-04-01")] {
    put_off_until(tab, id, date)
  }

  expect listed_as_put_off(tab)
    == ["Busy Until Mar 8, 2027", "Cy Until Mar 8, 2027", "Ada Until Apr 1, 2027"]
  expect tab.has_text(css(".empty"), "Apart from what’s put off")

  edit_site(tab, "ada", "Own gap, in days", "14")
  expect listed_as_put_off(tab)[0]
    == "Ada Until Apr 1, 2027 It’s back on Mar 3, 2027, as it will be past its maximum gap."
  tab.double_click(in_row("Busy", "Bring back"))
  expect round_names(tab) == ["Busy"] and listed_as_put_off(tab).size == 2
}

test "a retry that's put off waits for that day, and gains no strike" {
  tab = open_short_evening([site_named("Di", [(10, :same), (1, :failed)]), cy()])
  expect round_names(tab) == ["Di", "Cy"] and tab.texts(css(".why .badge")) == ["Retry"]
  put_off_until(tab, "di", "2027-03-04")
  tab.visit("/sites/di")
  expect tab.has_text(css(".outage"), "A retry is due in 3 days.")
  tab.visit("/")
  come_back_after(48h)
  expect round_names(tab) == ["Cy"] and tab.is_visible("Retry due tomorrow")
  come_back_after(24h)
  expect round_names(tab) == ["Di", "Cy"] and tab.texts(css(".why .badge")) == ["Retry"]
  expect tab.name_of(css(".strikes")) == "Strike 1 of 4" and listed_as_put_off(tab).is_empty()
}

test "a backup may have a site put off for more than 90 days" {
  tab = open_tab("/about")
  sites = [ada(), busy(), Site { ..cy(), put_off_until: march_1 + 120 }]
  restore_backup(tab, backup_of(sites, settings: Settings { max_gap: 180 }))
  tab.click("Tonight")
  expect round_names(tab) == ["Ada", "Busy"] and listed_as_put_off(tab) == ["Cy Until Jun 29, 2027"]
}
