import test_tabs { in_row }
import ../books { neighbors, open_book }

test "the sites that changed or moved tonight can be copied, at their new addresses"
    with test_tabs {
  tab = open_book(neighbors())
  tab.click(in_row("bo.example", "Changed"))
  tab.click(in_row("di.example", "Failed"))
  tab.click(in_row("cy.example", "Same"))
  tab.click(in_row("ann.example", "Moved"))
  tab.type("New address", "annex.example")
  tab.press("enter")
  expect tab.is_visible("2 sites have changed or moved.")
  tab.click("Copy addresses")
  expect tab.copied() == "https://annex.example\nhttps://bo.example"
}
