import test_tabs { in_row }
import ../books { neighbors, open_book }
import ../steps { log_move }

test "the sites that changed or moved tonight can be copied, at their new addresses"
    with test_tabs {
  tab = open_book(neighbors())
  tab.click(in_row("bo.example", "Changed"))
  tab.click(in_row("di.example", "Failed"))
  tab.click(in_row("cy.example", "Same"))
  log_move(tab, "annex.example", row: "ann.example")
  expect tab.is_visible("2 sites have changed or moved.")
  tab.click("Copy addresses")
  expect tab.copied() == "https://annex.example\nhttps://bo.example"
}
