// Which site has the mark after each kind of press.
import test_tabs { BrowserTab, css, in_row }
import ./books { at_mark, march_1, neighbors, open_book, open_three, pressed, site_named }
import ./rules/history { Visit }
import ./steps { finish_move, log_move }

with test_tabs

test "the keys act on the site that was last clicked" {
  tab = open_book(neighbors(), aim: :changes)
  tab.click(css(".plot:nth-child(3)"))
  expect at_mark(tab) == ["Ann"]
  tab.click(in_row("di.example", css(".why")))
  tab.press("c")
  expect tab.attribute(in_row("di.example", "Changed"), "aria-pressed") == "true"
}

test "a site that's opened again to check its entry is the one that's corrected" {
  tab = open_book(neighbors(), aim: :changes)
  for key in ["s", "k", "o", "c"] { tab.press(key) }
  expect pressed(tab) == ["Changed"]
}

test "U takes back a visit that was logged with Enter, and not the one before" {
  tab = open_book(neighbors(), aim: :changes)
  tab.press("c")
  tab.press_in(in_row("ann.example", "Failed"), "enter")
  tab.press("u")
  expect pressed(tab) == ["Changed"]
}

// What's logged for each of the round's sites, of which Ann is the third.
fn entries(tab: BrowserTab) -> List<Text> {
  List.filled_by(
    4,
    i => tab.texts(css(".stop:nth-child({i + 1}) .outcome[aria-pressed=true]")).join(" "),
  )
}

type Turn = row | house | link | link_by_enter | keys | keys_then_open | keys_then_no_move

fn turn_to_ann(tab: BrowserTab, turn: Turn) {
  match turn {
    :row => tab.click(in_row("ann.example", css(".why")))
    :house => tab.click(css(".plot:nth-child(3)"))
    :link => tab.click("ann.example")
    :link_by_enter => tab.press_in("ann.example", "enter")
    :keys | :keys_then_open | :keys_then_no_move => for key in ["j", "j"] { tab.press(key) }
  }

  if turn is :keys_then_open { tab.press("o") }
  if turn is :keys_then_no_move {
    for key in ["m", "escape"] { tab.press(key) }
  }
}

test "however he turns to a site, done or not, the next key logs it and moves on" {
  set_time_limit(120s)
  var sites = neighbors()
  if each(false, true) { sites[0].history.log(Visit { day: march_1, outcome: :same }) }
  tab = open_book(sites, aim: :changes)
  turn_to_ann(tab, each(Turn.all))
  tab.press("c")
  expect entries(tab) == ["", "", "Changed", ""] and at_mark(tab) == ["Cy"]
}

test "however he presses a site's button, the mark moves on, and U takes back just that entry" {
  set_time_limit(120s)
  (key, button) = (each("", "enter", "space"), each("Changed", "Same", "Failed"))
  tab = open_book(neighbors(), aim: :changes)
  tab.press("s")
  for _ in 0..each(1, 2) {
    target = in_row("ann.example", button)
    if key.is_empty() { tab.click(target) } else { tab.press_in(target, key) }
  }

  expect entries(tab) == ["Same", "", button, ""] and at_mark(tab) == ["Cy"]
  tab.press("u")
  expect entries(tab) == ["Same", "", "", ""] and at_mark(tab) == ["Ann"]
}

test "the finding that follows a move is logged for the site that moved" {
  tab = open_book([site_named("Bo", [(60, :same)]), site_named("Di", [(50, :same)])])
  tab.press("m")
  finish_move(tab, "new.example")
  expect at_mark(tab) == ["Bo"]
  tab.press("c")
  expect entries(tab)[..2] == ["Changed Moved", ""] and at_mark(tab) == ["Di"]
}

type Way = key | click | enter | own_page

fn press_moved_for_ann(tab: BrowserTab, way: Way) {
  match way {
    :key => for key in ["j", "j", "m"] { tab.press(key) }
    :click => tab.click(in_row("ann.example", "Moved"))
    :enter => tab.press_in(in_row("ann.example", "Moved"), "enter")
    :own_page => for target in ["Sites", "Ann", "Moved"] { tab.click(target) }
  }
}

test "however he presses Moved and leaves its dialog, the next key logs that site, done or not" {
  set_time_limit(120s)
  (way, ending) = (each(Way.all), each("Log the move", "Cancel", "escape"))
  var sites = neighbors()
  if each(false, true) { sites[0].history.log(Visit { day: march_1, outcome: :same }) }
  tab = open_book(sites, aim: :changes)
  press_moved_for_ann(tab, way)
  finish_move(tab, "annex.example", by: ending)
  if way is :own_page { tab.click("Tonight") }

  expect at_mark(tab) == ["Ann"]
  tab.press("c")
  logged = if ending == "Log the move" { "Changed Moved" } else { "Changed" }
  expect entries(tab) == ["", "", logged, ""] and at_mark(tab) == ["Cy"]
}

test "after a move, only a finding or turning to another site takes the mark away" {
  set_time_limit(120s)
  (steps, site) = each(
    ("j", "Cy"),
    ("k", "Di"),
    ("f", "Cy"),
    ("Same", "Cy"),
    ("Ann Same Tonight", "Cy"),
    ("u", "Ann"),
    ("Undo", "Ann"),
    ("s u", "Ann"),
    ("Same Undo", "Ann"),
    ("Ann Tonight", "Ann"),
  )
  tab = open_book(neighbors(), aim: :changes)
  press_moved_for_ann(tab, :key)
  finish_move(tab, "annex.example")
  for step in steps.split(' ') {
    if step.size == 1 {
      tab.press(step)
    } else if tab.address() == "/" {
      tab.click(in_row("annex.example", step))
    } else {
      tab.click(step)
    }
  }

  expect at_mark(tab) == [site]
}

test "the mark stays on a site whose move he undoes, though it has a finding" {
  tab = open_book(neighbors(), aim: :changes)
  for key in ["s", "k", "m"] { tab.press(key) }
  finish_move(tab, "new.example")
  if each(false, true) { tab.press("u") } else { tab.click(in_row("new.example", "Undo")) }
  expect pressed(tab) == ["Same"] and at_mark(tab) == ["Bo"]
}

test "a reload puts the mark on the first site that hasn't been visited" {
  tab = open_three()
  for key in ["c", "j"] { tab.press(key) }
  expect at_mark(tab) == ["Busy"]
  tab.reload()
  expect at_mark(tab) == ["Ada"]
}

test "on a site's own page, only a move for today takes the mark there" {
  set_time_limit(120s)
  (date, button) = (each("2027-03-01", "2027-02-28"), each("Same", "Undo", "Moved"))
  tab = open_three()
  tab.click("Sites")
  tab.click("Ada")
  tab.type("Day of the visit", date)
  if button == "Undo" { tab.click("Same") }
  if button == "Moved" { log_move(tab, "new.example") } else { tab.click(button) }
  tab.click("Tonight")
  expect at_mark(tab) == [if date == "2027-03-01" and button == "Moved" { "Ada" } else { "Cy" }]
}
