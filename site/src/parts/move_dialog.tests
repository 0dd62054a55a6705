import test_tabs { css, in_row, role }
import ../books { march_1, neighbors, open_book, open_three, pressed, round_names, saved_on }
import ../steps { finish_move, log_move, type_move }

with test_tabs

test "a move changes the link, can share its day with a finding, and can be taken back" {
  tab = open_book(neighbors())
  log_move(tab, "annex.example/home", row: "Ann")
  tab.click(in_row("Ann", "Changed"))
  expect pressed(tab) == ["Changed", "Moved"] and round_names(tab) == ["Bo", "Di", "Cy", "Ann"]
  expect tab.attribute("annex.example/home", "href") == "https://annex.example/home"

  tab.click(in_row("Ann", "Undo"))
  expect pressed(tab) == ["Moved"]
  tab.click(in_row("Ann", "Undo"))
  expect pressed(tab).is_empty() and tab.is_visible("ann.example")
}

test "a move that's refused or abandoned logs nothing" {
  tab = open_book(neighbors())
  tab.click(in_row("Ann", "Moved"))
  tab.click("Log the move")
  expect tab.texts(role(:alert)) == ["That isn’t a web address."]
  finish_move(tab, "www.bo.example", by: "Log the move")
  expect tab.texts(role(:alert)) == ["That address belongs to Bo, which is already in the book."]
  tab.press("escape")
  expect pressed(tab).is_empty()

  tab.click(in_row("Cy", "Moved"))
  expect tab.value("New address") == "" and tab.is_visible("Where has Cy moved?")
}

test "after a double click on either button, the next key logs the site that was asked about" {
  set_time_limit(120s)
  (button, logged) = each(("Log the move", "moved same"), ("Cancel", "same"))
  (width, height) = each((1280, 800), (1366, 768))
  tab = open_three()
  tab.resize(width, height)
  for key in ["c", "c", "m"] { tab.press(key) }
  type_move(tab, "new.example")
  tab.double_click(button)
  tab.press("s")
  expect ["cy", "ada", "busy"].map(id => saved_on(tab, id, march_1))
    == ["changed", "changed", logged]
}

test "a site can move back to an old address, but not to where it lives" {
  tab = open_three(at: "/sites/cy")
  for to in ["new.example", "cy.example"] { log_move(tab, to) }
  expect tab.texts(css(".addresses li")) == ["cy.example", "new.example", "cy.example"]
  log_move(tab, "cy.example")
  expect tab.texts(role(:alert)) == ["That’s where it already lives."]
  expect saved_on(tab, "cy", march_1) == "moved moved"
}
