import json
import test_tabs { BrowserTab, css, in_row }
import ./books {
  ada, at_mark, busy, cy, listed_as_put_off, march_1, neighbors, open_book, open_short_evening,
  open_three, pressed, round_names, saved_on, site_named,
}
import ./laptop { Laptop, Lid, come_back_after }
import ./rules/history { Visit }
import ./rules/sample
import ./steps { finish_move, put_off_until }
import ./today { WallClock }

with test_tabs, WallClock, Lid = Laptop {}

test "a whole round can be taken by keyboard" {
  tab = open_book(neighbors(), aim: :changes)
  for key in ["c", "f", "m"] { tab.press(key) }
  finish_move(tab, "scuffs.example")
  expect at_mark(tab) == ["Ann"]
  for key in ["j", "s"] { tab.press(key) }
  expect pressed(tab) == ["Changed", "Failed", "Moved", "Same"] and at_mark(tab).is_empty()

  tab.press("c")
  expect pressed(tab) == ["Changed", "Failed", "Moved", "Same"]
  tab.press("u")
  expect pressed(tab) == ["Changed", "Failed", "Moved"] and at_mark(tab) == ["Cy"]
}

test "a site can be skipped and come back to, and an entry corrected" {
  tab = open_book(neighbors(), aim: :changes)
  for key in ["k", "j", "s"] { tab.press(key) }
  expect at_mark(tab) == ["Ann"]
  for key in ["k", "f"] { tab.press(key) }
  expect pressed(tab) == ["Failed"] and at_mark(tab) == ["Ann"]
  for key in ["s", "s"] { tab.press(key) }
  expect at_mark(tab) == ["Bo"]
}

test "the keys act on the site that was last clicked" {
  tab = open_book(neighbors(), aim: :changes)
  tab.click(css(".plot:nth-child(3)"))
  expect at_mark(tab) == ["Ann"]
  tab.click(in_row("di.example", css(".why")))
  tab.press("c")
  expect tab.attribute(in_row("di.example", "Changed"), "aria-pressed") == "true"
}

test "a key that's held down, or typed in a field, doesn't run through the round" {
  tab = open_book(neighbors(), aim: :changes)
  tab.key_down("s")
  tab.key_repeat("s")
  tab.key_up("s")
  tab.press_in("Maximum gap, in days", "c")
  expect pressed(tab) == ["Same"]
}

test "a site that's opened again to check its entry is the one that's corrected" {
  tab = open_book(neighbors(), aim: :changes)
  for key in ["s", "k", "o", "c"] { tab.press(key) }
  expect pressed(tab) == ["Changed"]
}

test "U takes back a visit that was logged with Enter, and not the one before" {
  tab = open_book(neighbors(), aim: :changes)
  tab.press("c")
  tab.press_in(in_row("ann.example", "Failed"), "enter")
  tab.press("u")
  expect pressed(tab) == ["Changed"]
}

// What's logged for each of the round's sites, of which Ann is the third.
fn entries(tab: BrowserTab) -> List<Text> {
  List.filled_by(
    4,
    i => tab.texts(css(".stop:nth-child({i + 1}) .outcome[aria-pressed=true]")).join(" "),
  )
}

type Turn = row | house | link | link_by_enter | keys | keys_then_open | keys_then_no_move

fn turn_to_ann(tab: BrowserTab, turn: Turn) {
  match turn {
    :row => tab.click(in_row("ann.example", css(".why")))
    :house => tab.click(css(".plot:nth-child(3)"))
    :link => tab.click("ann.example")
    :link_by_enter => tab.press_in("ann.example", "enter")
    :keys | :keys_then_open | :keys_then_no_move => for key in ["j", "j"] { tab.press(key) }
  }

  if turn is :keys_then_open { tab.press("o") }
  if turn is :keys_then_no_move {
    for key in ["m", "escape"] { tab.press(key) }
  }
}

test "however he turns to a site, done or not, the next key logs it and moves on" {
  set_time_limit(120s)
  var sites = neighbors()
  if each(false, true) { sites[0].history.log(Visit { day: march_1, outcome: :same }) }
  tab = open_book(sites, aim: :changes)
  turn_to_ann(tab, each(Turn.all))
  tab.press("c")
  expect entries(tab) == ["", "", "Changed", ""] and at_mark(tab) == ["Cy"]
}

test "however he presses a site's button, the mark moves on, and U takes back just that entry" {
  set_time_limit(120s)
  (key, button) = (each("", "enter", "space"), each("Changed", "Same", "Failed"))
  tab = open_book(neighbors(), aim: :changes)
  tab.press("s")
  for _ in 0..each(1, 2) {
    target = in_row("ann.example", button)
    if key.is_empty() { tab.click(target) } else { tab.press_in(target, key) }
  }

  expect entries(tab) == ["Same", "", button, ""] and at_mark(tab) == ["Cy"]
  tab.press("u")
  expect entries(tab) == ["Same", "", "", ""] and at_mark(tab) == ["Ann"]
}

test "the finding that follows a move is logged for the site that moved" {
  tab = open_book([site_named("Bo", [(60, :same)]), site_named("Di", [(50, :same)])])
  tab.press("m")
  finish_move(tab, "new.example")
  expect at_mark(tab) == ["Bo"]
  tab.press("c")
  expect entries(tab)[..2] == ["Changed Moved", ""] and at_mark(tab) == ["Di"]
}

type Way = key | click | enter | own_page

fn press_moved_for_ann(tab: BrowserTab, way: Way) {
  match way {
    :key => for key in ["j", "j", "m"] { tab.press(key) }
    :click => tab.click(in_row("ann.example", "Moved"))
    :enter => tab.press_in(in_row("ann.example", "Moved"), "enter")
    :own_page => for target in ["Sites", "Ann", "Moved"] { tab.click(target) }
  }
}

test "however he presses Moved and leaves its dialog, the next key logs that site, done or not" {
  set_time_limit(120s)
  (way, ending) = (each(Way.all), each("Log the move", "Cancel", "escape"))
  var sites = neighbors()
  if each(false, true) { sites[0].history.log(Visit { day: march_1, outcome: :same }) }
  tab = open_book(sites, aim: :changes)
  press_moved_for_ann(tab, way)
  finish_move(tab, "annex.example", by: ending)
  if way is :own_page { tab.click("Tonight") }

  expect at_mark(tab) == ["Ann"]
  tab.press("c")
  logged = if ending == "Log the move" { "Changed Moved" } else { "Changed" }
  expect entries(tab) == ["", "", logged, ""] and at_mark(tab) == ["Cy"]
}

test "after a move, only a finding or turning to another site takes the mark away" {
  set_time_limit(120s)
  (steps, site) = each(
    ("j", "Cy"),
    ("k", "Di"),
    ("f", "Cy"),
    ("Same", "Cy"),
    ("Ann Same Tonight", "Cy"),
    ("u", "Ann"),
    ("Undo", "Ann"),
    ("s u", "Ann"),
    ("Same Undo", "Ann"),
    ("Ann Tonight", "Ann"),
  )
  tab = open_book(neighbors(), aim: :changes)
  press_moved_for_ann(tab, :key)
  finish_move(tab, "annex.example")
  for step in steps.split(' ') {
    if step.size == 1 {
      tab.press(step)
    } else if tab.address() == "/" {
      tab.click(in_row("annex.example", step))
    } else {
      tab.click(step)
    }
  }

  expect at_mark(tab) == [site]
}

test "the mark stays on a site whose move he undoes, though it has a finding" {
  tab = open_book(neighbors(), aim: :changes)
  for key in ["s", "k", "m"] { tab.press(key) }
  finish_move(tab, "new.example")
  if each(false, true) { tab.press("u") } else { tab.click(in_row("new.example", "Undo")) }
  expect pressed(tab) == ["Same"] and at_mark(tab) == ["Bo"]
}

test "N puts the marked site off until tomorrow, and isn't a visit" {
  tab = open_short_evening([ada(), busy(), cy()])
  expect round_names(tab) == ["Cy", "Ada"] and tab.texts(css(".fresh-now")) == ["50%"]
  tab.press("n")
  expect round_names(tab) == ["Ada", "Busy"] and at_mark(tab) == ["Ada"]
  expect listed_as_put_off(tab) == ["Cy Until Mar 2, 2027"]
  expect tab.texts(css(".fresh-now")) == ["50%"]
  tab.click("Cy")
  expect tab.count(css(".ledger li")) == 1

  tab.click("Tonight")
  come_back_after(24h)
  expect round_names(tab) == ["Cy", "Ada"] and listed_as_put_off(tab).is_empty()
  expect tab.texts(css(".why"))[0].starts_with("50% likely changed · seen 21 days ago")
}

test "a site that's put off for tonight can be brought back from the list" {
  tab = open_short_evening([ada(), busy(), cy()])
  put_off_until(tab, "ada", "2027-03-08")
  tab.click(in_row("cy.example", "Not tonight"))
  expect round_names(tab) == ["Busy"]
  expect listed_as_put_off(tab) == ["Cy Until Mar 2, 2027", "Ada Until Mar 8, 2027"]
  tab.click(in_row("Cy", "Bring back"))
  expect round_names(tab) == ["Cy", "Busy"]
}

test "however he puts a site off, the mark goes on past those he skipped, and U takes nothing back" {
  set_time_limit(120s)
  tab = open_book(neighbors(), aim: :changes)
  for key in ["s", "j"] { tab.press(key) }
  target = in_row("ann.example", "Not tonight")
  match each("n", "click", "double click", "enter") {
    "n" => tab.press("n")
    "click" => tab.click(target)
    "double click" => tab.double_click(target)
    else => tab.press_in(target, "enter")
  }

  expect round_names(tab) == ["Bo", "Di", "Cy"] and at_mark(tab) == ["Cy"]
  for key in ["u", "n"] { tab.press(key) }
  expect round_names(tab) == ["Bo", "Di"] and at_mark(tab) == ["Di"]
  for key in ["n", "n", "u"] { tab.press(key) }
  expect round_names(tab) == ["Bo"] and at_mark(tab).is_empty() and pressed(tab) == ["Same"]
}

test "a site that has been visited tonight can't be put off from the round" {
  tab = open_book([
    site_named("Bo", [
      (20, :same),
      (0, each(Outcome.failed, Outcome.moved("https://new.example"))),
    ]),
  ])
  for key in ["k", "n"] { tab.press(key) }
  expect at_mark(tab) == ["Bo"] and listed_as_put_off(tab).is_empty()
  expect not tab.is_visible("Not tonight")

  tab.double_click("Undo")
  expect tab.is_visible("Not tonight") and listed_as_put_off(tab).is_empty()
}

test "an overdue site that's put off still comes first, says why, and keeps any later day" {
  tab = open_book(neighbors(), aim: :changes)
  expect tab.count(css(".stays")) == 0
  tab.press("n")
  expect round_names(tab) == ["Bo", "Di", "Ann", "Cy"] and at_mark(tab) == ["Di"]
  expect tab.has_text(css("#stop-bo .stays"), "past its maximum gap, so it stays")

  put_off_until(tab, "bo", "2027-05-01")
  tab.click(in_row("bo.example", "Not tonight"))
  expect listed_as_put_off(tab)
    == ["Bo Until May 1, 2027 It’s past its maximum gap, so it still comes first."]
}

test "the keys still work after a click on Tonight or the book's title" {
  set_time_limit(120s)
  tab = open_three()
  tab.click(each("Tonight", "Small Web Visiting Book"))
  for key in ["o", "c", "s"] { tab.press(key) }
  expect saved_on(tab, "cy", march_1) == "changed" and saved_on(tab, "ada", march_1) == "same"
}

test "on Tonight, the keys work wherever Tab leads, but for a text field" {
  set_time_limit(120s)
  tab = open_three()

  // These add a toast and the sample's note, which are outside the round too.
  tab.store_file("sites/{sample.sites(march_1)[0].id}", json.encode(sample.sites(march_1)[0]).bytes)
  for target in ["Ada", "Strike out", "Tonight"] { tab.click(target) }
  tab.focus("Small Web Visiting Book")
  var reached = List<Text>()
  while reached.size < 60 and not reached.has("Put it back") {
    reached.push(tab.name_of(css(":focus")))
    if reached.last() != "Maximum gap, in days" {
      tab.press("j")
      expect at_mark(tab) == [round_names(tab)[1]]
      tab.press("k")
    }

    tab.press("tab")
  }

  for name in ["Guide & backup", "Time to spend", "Remove the sample", "Put it back"] {
    expect reached.has(name)
  }
}

test "on Tonight, the keys work after a click on something that can't take the focus" {
  tab = open_three()
  tab.click(each(css(".shell > header"), css("h1"), css(".progress")))
  tab.press("c")
  expect saved_on(tab, "cy", march_1) == "changed"
}

type Elsewhere =
  | field
  | dialog_field
  | dialog_button
  | dialog_with_no_focus
  | toast_over_dialog
  | sites
  | own_page

test "the keys do nothing in a field, while a dialog is open, or on another screen" {
  set_time_limit(120s)
  tab = open_three()
  place = each(Elsewhere.all)
  if place is (:dialog_field | :dialog_button | :dialog_with_no_focus | :toast_over_dialog) {
    if place is :toast_over_dialog {
      for target in ["Ada", "Strike out", "Tonight"] { tab.click(target) }
    }

    tab.click("Add sites")
  }

  match place {
    :field => tab.click("Maximum gap, in days")
    :dialog_field => {}
    :dialog_button => tab.focus("Cancel")
    // The button is disabled once it has added all that it can.
    :dialog_with_no_focus => {
      tab.type("Addresses", "z.example\nno address")
      tab.click("Add 1 site")
    }
    :toast_over_dialog => tab.focus("Put it back")
    :sites => tab.click("Sites")
    :own_page => tab.click("Cy")
  }

  tab.press("c")
  tab.visit("/")
  expect round_names(tab).has("Cy") and pressed(tab).is_empty()
}
