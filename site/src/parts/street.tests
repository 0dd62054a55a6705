import test_tabs { BrowserTab, css, in_row }
import ../books { neighbors, open_book, open_three }

with test_tabs

fn lit_windows(tab: BrowserTab) -> List<Int> {
  List.filled_by(tab.count(css(".plot")), i => tab.count(css(".plot:nth-child({i + 1}) .lit")))
}

test "a house is lit by its chance of a change, and then by what was found" {
  tab = open_book(neighbors(), aim: :changes)
  expect lit_windows(tab) == [1, 1, 2, 2]
  expect tab.attribute(css(".plot:nth-child(3)"), "data-tip") == "Ann: 33% likely changed"

  tab.click(in_row("bo.example", "Changed"))
  tab.click(in_row("di.example", "Failed"))
  tab.click(in_row("cy.example", "Same"))
  expect lit_windows(tab) == [5, 1, 2, 0]
  expect tab.attribute(css(".keeper"), "style") == "left: 50%;"
}

test "a house's tip gives what was found, or else its chance" {
  tab = open_three()
  for key in ["c", "f"] { tab.press(key) }
  expect [1, 2, 3].map(n => tab.attribute(css(".plot:nth-child({n})"), "data-tip") else "")
    == ["Cy: changed", "Ada: failed", "Busy: 67% likely changed"]
}
