// The round's keys, and where they're heard.
import json
import test_tabs { css }
import ./books {
  at_mark, march_1, neighbors, open_book, open_three, pressed, round_names, saved_on,
}
import ./rules/sample
import ./steps { finish_move }

with test_tabs

test "a whole round can be taken by keyboard" {
  tab = open_book(neighbors(), aim: :changes)
  for key in ["c", "f", "m"] { tab.press(key) }
  finish_move(tab, "scuffs.example")
  expect at_mark(tab) == ["Ann"]
  for key in ["j", "s"] { tab.press(key) }
  expect pressed(tab) == ["Changed", "Failed", "Moved", "Same"] and at_mark(tab).is_empty()

  tab.press("c")
  expect pressed(tab) == ["Changed", "Failed", "Moved", "Same"]
  tab.press("u")
  expect pressed(tab) == ["Changed", "Failed", "Moved"] and at_mark(tab) == ["Cy"]
}

test "a site can be skipped and come back to, and an entry corrected" {
  tab = open_book(neighbors(), aim: :changes)
  for key in ["k", "j", "s"] { tab.press(key) }
  expect at_mark(tab) == ["Ann"]
  for key in ["k", "f"] { tab.press(key) }
  expect pressed(tab) == ["Failed"] and at_mark(tab) == ["Ann"]
  for key in ["s", "s"] { tab.press(key) }
  expect at_mark(tab) == ["Bo"]
}

test "a key that's held down, or typed in a field, doesn't run through the round" {
  tab = open_book(neighbors(), aim: :changes)
  tab.key_down("s")
  tab.key_repeat("s")
  tab.key_up("s")
  tab.press_in("Maximum gap, in days", "c")
  expect pressed(tab) == ["Same"]
}

test "the keys still work after a click on Tonight or the book's title" {
  set_time_limit(120s)
  tab = open_three()
  tab.click(each("Tonight", "Small Web Visiting Book"))
  for key in ["o", "c", "s"] { tab.press(key) }
  expect saved_on(tab, "cy", march_1) == "changed" and saved_on(tab, "ada", march_1) == "same"
}

test "on Tonight, the keys work wherever Tab leads, but for a text field" {
  set_time_limit(120s)
  tab = open_three()

  // These add a toast and the sample's note, which are outside the round too.
  tab.store_file("sites/{sample.sites(march_1)[0].id}", json.encode(sample.sites(march_1)[0]).bytes)
  for target in ["Ada", "Strike out", "Tonight"] { tab.click(target) }
  tab.focus("Small Web Visiting Book")
  var reached = List<Text>()
  while reached.size < 60 and not reached.has("Put it back") {
    reached.push(tab.name_of(css(":focus")))
    if reached.last() != "Maximum gap, in days" {
      tab.press("j")
      expect at_mark(tab) == [round_names(tab)[1]]
      tab.press("k")
    }

    tab.press("tab")
  }

  for name in ["Guide & backup", "Time to spend", "Remove the sample", "Put it back"] {
    expect reached.has(name)
  }
}

test "on Tonight, the keys work after a click on something that can't take the focus" {
  tab = open_three()
  tab.click(each(css(".shell > header"), css("h1"), css(".progress")))
  tab.press("c")
  expect saved_on(tab, "cy", march_1) == "changed"
}

type Elsewhere =
  | field
  | dialog_field
  | dialog_button
  | dialog_with_no_focus
  | toast_over_dialog
  | sites
  | own_page

test "the keys do nothing in a field, while a dialog is open, or on another screen" {
  set_time_limit(120s)
  tab = open_three()
  place = each(Elsewhere.all)
  if place is (:dialog_field | :dialog_button | :dialog_with_no_focus | :toast_over_dialog) {
    if place is :toast_over_dialog {
      for target in ["Ada", "Strike out", "Tonight"] { tab.click(target) }
    }

    tab.click("Add sites")
  }

  match place {
    :field => tab.click("Maximum gap, in days")
    :dialog_field => {}
    :dialog_button => tab.focus("Cancel")
    // The button is disabled once it has added all that it can.
    :dialog_with_no_focus => {
      tab.type("Addresses", "z.example\nno address")
      tab.click("Add 1 site")
    }
    :toast_over_dialog => tab.focus("Put it back")
    :sites => tab.click("Sites")
    :own_page => tab.click("Cy")
  }

  tab.press("c")
  tab.visit("/")
  expect round_names(tab).has("Cy") and pressed(tab).is_empty()
}
