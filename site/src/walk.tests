import test_tabs { BrowserTab, css, in_row, wait }
import ./books { neighbors, open_book, pressed }

with test_tabs

fn at_mark(tab: BrowserTab) -> List<Text> { tab.texts(css(".stop[aria-current] .name")) }

test "a whole round can be taken by keyboard" {
  tab = open_book(neighbors())
  for key in ["c", "f", "m"] { tab.press(key) }
  tab.type("New address", "scuffs.example")
  tab.press("enter")
  expect at_mark(tab) == ["Cy"]
  tab.press("s")
  expect pressed(tab) == ["Changed", "Failed", "Moved", "Same"] and at_mark(tab).is_empty()

  tab.press("c")
  expect pressed(tab) == ["Changed", "Failed", "Moved", "Same"]
  tab.press("u")
  expect pressed(tab) == ["Changed", "Failed", "Moved"] and at_mark(tab) == ["Cy"]
}

test "a site can be skipped and come back to, and an entry corrected" {
  tab = open_book(neighbors())
  for key in ["k", "j", "s"] { tab.press(key) }
  expect at_mark(tab) == ["Ann"]
  for key in ["k", "f"] { tab.press(key) }
  expect pressed(tab) == ["Failed"] and at_mark(tab) == ["Ann"]
  for key in ["s", "s"] { tab.press(key) }
  expect at_mark(tab) == ["Bo"]
}

test "the keys act on the site that was last clicked" {
  tab = open_book(neighbors())
  tab.click(css(".plot:nth-child(3)"))
  expect at_mark(tab) == ["Ann"]
  tab.click(in_row("di.example", css(".why")))
  tab.press("c")
  expect tab.attribute(in_row("di.example", "Changed"), "aria-pressed") == "true"
}

test "a key that's held down, or typed in a field, doesn't run through the round" {
  tab = open_book(neighbors())
  tab.key_down("s")
  tab.key_repeat("s")
  tab.key_up("s")
  tab.press_in("Maximum gap, in days", "c")
  expect pressed(tab) == ["Same"]
}

test "a site that's opened again to check its entry is the one that's corrected" {
  tab = open_book(neighbors())
  for key in ["s", "k", "o", "c"] { tab.press(key) }
  expect pressed(tab) == ["Changed"]
}

test "U takes back a visit that was logged with Enter, and not the one before" {
  tab = open_book(neighbors())
  tab.press("c")
  tab.press_in(in_row("ann.example", "Failed"), "enter")
  tab.press("u")
  expect pressed(tab) == ["Changed"]
}
