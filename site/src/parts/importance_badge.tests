import test_tabs { css }
import ../books { ada, cy, open_book }
import ../rules/site { Aim }
import ../steps { edit_site }

with test_tabs

test "a favorite or a minor site has a badge in the round and on its page, and no other has" {
  tab = open_book([ada(), cy()], aim: each(Aim.all))
  label = each("Favorite", "Minor")
  edit_site(tab, "cy", "Importance", label)
  expect tab.texts(css(".importance")) == [label]
  tab.click("Cy")
  expect tab.texts(css(".importance")) == [label]
  tab.visit("/sites/ada")
  expect tab.is_visible("Edit") and tab.count(css(".importance")) == 0
}
