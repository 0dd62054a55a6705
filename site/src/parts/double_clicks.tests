import test_tabs { BrowserTab, css, in_row }
import ../books { at_mark, backup_of, cy, open_book, open_three, pressed, site_named }
import ../rules/site { Site }
import ../steps { choose_backup, paste_sites, type_move }

with test_tabs

type Box = move | add | add_and_mend | edit_site | remove | gap | restore | menu | toast

// Opens it, and fills it in.
fn open_box(tab: BrowserTab, box: Box) {
  match box {
    :move => {
      for key in ["c", "c", "m"] { tab.press(key) }
      type_move(tab, "new.example")
    }
    :add => paste_sites(tab, "z.example")
    :add_and_mend => paste_sites(tab, "z.example\ny.example\nx.example\nw.example\nno address")
    :edit_site => for target in ["Busy", "Edit"] { tab.click(target) }
    :remove => for target in ["Busy", "Remove"] { tab.click(target) }
    :gap => for target in ["Sites", "Select Ada", "Set gap"] { tab.click(target) }
    :menu => for target in ["Sites", "Select Ada", "Set importance"] { tab.click(target) }
    :restore => {
      tab.click("Guide & backup")
      choose_backup(tab, backup_of([cy()]))
    }
    :toast => for target in ["Cy", "Strike out", "Tonight"] { tab.click(target) }
  }
}

// All that shows, where the mark is, and what has the focus.
fn state(tab: BrowserTab) -> (Text, List<Text>, List<Text>, Int) {
  (tab.screen(), at_mark(tab), tab.texts(css(":focus")), tab.count(css("input:focus")))
}

fn press(tab: BrowserTab, target: Str, is_double: Bool) {
  if is_double { tab.double_click(target) } else { tab.click(target) }
}

test "a double click on any button of a dialog, a menu or a toast does what one click does" {
  set_time_limit(300s)
  (box, label) = each(
    (Box.move, "Log the move"),
    (:move, "Cancel"),
    (:add, "Add 1 site"),
    (:add, "Cancel"),
    (:add_and_mend, "Add 4 sites"),
    (:edit_site, "Save"),
    (:edit_site, "Cancel"),
    (:remove, "Remove"),
    (:remove, "Cancel"),
    (:gap, "Clear the gap"),
    (:gap, "Cancel"),
    (:restore, "Restore"),
    (:restore, "Cancel"),
    (:menu, "Favorite"),
    (:toast, "Put it back"),
  )
  states = [false, true].map(is_double => {
    tab = open_three(browser: "{is_double}")
    tab.resize(900, 640)
    open_box(tab, box)
    press(tab, css(":is(dialog, [role=menu], .toast) button", text: label), is_double)
    state(tab)
  })

  expect states[1] == states[0]
}

test "whatever is behind a dialog's button, a double click leaves it alone" {
  set_time_limit(300s)
  behind = each(css("#stop-ada"), "Time to spend", "Maximum gap, in days", css("a.freshness"))
  states = [false, true].map(is_double => {
    tab = open_three(browser: "{is_double}")
    tab.resize(700, 1600)
    tab.click("Add sites")

    // The dialog is in the middle of the window, so the window's height says where its button is.
    (wanted, button) = (tab.bounding_box(behind), tab.bounding_box("Cancel"))
    drop = wanted.y + wanted.height / 2.0 - button.y - button.height / 2.0
    tab.resize(700, 1600 + 2 * drop.to_int_clamped(-800, 800))
    expect tab.bounding_box("Cancel").overlaps(tab.bounding_box(behind))
    press(tab, "Cancel", is_double)
    state(tab)
  })

  expect states[1] == states[0]
}

test "a double click still selects a word in a dialog's field" {
  tab = open_three()
  tab.press("m")
  type_move(tab, "typo")
  tab.double_click("New address")
  tab.press("x")
  expect tab.value("New address") == "x"
}

test "a click of its own, just after a dialog has closed, still counts" {
  tab = open_three()
  tab.press("m")
  tab.double_click("Cancel")
  tab.click(in_row("Busy", css(".why")))
  expect at_mark(tab) == ["Busy"]
}

test "a double click on Not tonight doesn't give the mark to the line that slides up" {
  tab = open_three()
  tab.click(in_row("Ada", "Changed"))
  tab.double_click(in_row("Cy", "Not tonight"))
  expect at_mark(tab) == ["Busy"]
}

fn moved_and_changed() -> Site {
  site_named("Bo", [(50, :same), (0, :moved("https://new.example")), (0, :changed)])
}

test "a double click on Undo takes back the finding, and keeps the move" {
  tab = open_book([moved_and_changed()])
  tab.double_click("Undo")
  expect pressed(tab) == ["Moved"]
}

test "a double click on any button that changes a site's visits does what one click does" {
  set_time_limit(120s)
  target = each("Changed", "Same", "Failed", "Undo", in_row("after 50 days", "Strike out"))
  var ledgers = List<List<Text>>()
  for is_double in [false, true] {
    tab = open_book([moved_and_changed()], at: "/sites/bo")
    if is_double { tab.double_click(target) } else { tab.click(target) }
    ledgers.push(tab.texts(css(".ledger li")))
  }

  expect ledgers[1] == ledgers[0] and ledgers[0].has("Mar 1, 2027 moved to new.example")
}
