import test_tabs { css, open_tab, role }

with test_tabs

test "a pasted list is previewed, added once, and still there after a reload" {
  tab = open_tab("/sites")
  tab.click("Add sites")
  tab.type("Addresses", "moss.example Moss\nhttp://www.moss.example/\nann.example")
  expect tab.texts(css(".preview li")) == [
    "Moss https://moss.example",
    "ann.example https://ann.example",
    "Already listed: moss.example",
  ]
  tab.click("Add 2 sites")
  expect not tab.is_visible(role(:dialog))

  tab.reload()
  expect tab.is_visible("2 sites in the book")
  tab.click("Add sites")
  tab.type("Addresses", "ann.example")
  expect tab.is_disabled("Add 0 sites")
}

test "a line that isn't an address stays to be mended" {
  tab = open_tab("/sites")
  tab.click("Add sites")
  tab.type("Addresses", "moss.example\nann,example")
  tab.click("Add 1 site")
  expect tab.value("Addresses") == "ann,example"
  expect tab.texts(css(".preview li")) == [
    "No clear address in “ann,example”",
    "Give each line one address, and try starting it with https://.",
  ]
}

test "closing the dialog doesn't lose the list" {
  tab = open_tab("/sites")
  tab.click("Add sites")
  tab.type("Addresses", "moss.example")
  tab.press("escape")
  tab.click("Add sites")
  expect tab.value("Addresses") == "moss.example"
}

test "nothing is added with an impossible length or date" {
  (field, entry) = each(
    ("Minutes for a visit", "0"),
    ("Minutes for a visit", ""),
    ("Last read on (if you know)", "2027-03-02"),
  )
  tab = open_tab("/sites")
  tab.click("Add sites")
  tab.type("Addresses", "moss.example")
  tab.type(field, entry)
  tab.click("Add 1 site")
  expect tab.is_visible(role(:dialog)) and tab.is_visible("0 sites in the book")
}
