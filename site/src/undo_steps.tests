// What Undo and U take back, and what they give back.
import test_tabs { css, in_row, open_tab, wait }
import ./books { at_mark, busy, march_1, open_three, pressed, saved_on, saved_site }
import ./steps { finish_move, log_move, restore_backup, take_backup }

with test_tabs

test "Undo after a slip gives an earlier day its finding back" {
  tab = open_three(at: "/sites/busy")
  tab.type("Day of the visit", "2027-02-26")
  for button in ["Same", "Undo"] { tab.click(button) }
  expect saved_site(tab, "busy") == busy() and pressed(tab) == ["Changed"]
  expect tab.is_visible("6 visits")
}

test "U gives back the finding that was replaced, with the mark, and then takes that back" {
  tab = open_three()
  for key in ["c", "k", "s", "u"] { tab.press(key) }
  expect saved_on(tab, "cy", march_1) == "changed" and at_mark(tab) == ["Cy"]
  tab.press("u")
  expect saved_on(tab, "cy", march_1) == "" and at_mark(tab) == ["Cy"]
}

test "Undo after a failure puts the finding back before the move" {
  tab = open_three(at: "/sites/cy")
  tab.click("Changed")
  log_move(tab, "new.example", by: "Log the move")
  tab.click("Failed")
  expect tab.is_visible(css(".outage"))
  tab.click("Undo")
  expect saved_on(tab, "cy", march_1) == "changed moved"
  expect tab.texts(css(".stats dd")).has("today") and not tab.is_visible(css(".outage"))
}

type Button = changed | same | failed | moved | undo
type Presses = List<(Bool, Button)> where it.size <= 12

// The model keeps a copy of the day from before each press, which is what Undo has to give.
data DayModel { entries: List<Text>, copies: List<(Button, List<Text>)> = [] }

fn DayModel.press(edit self, button: Button) {
  if button is :undo {
    if @copies.pop() is some((_, before)) { @entries = before } else { _ = @entries.pop() }
  } else if button is :moved or @copies.last()?.0 != button {
    @copies.push((button, @entries))
    if button != :moved { @entries.retain(entry => entry == "moved") }
    @entries.push(button.name)
  }
}

// Busy has Changed for February 26, and nothing for March 1.
fn follows_the_model(presses: [(Bool, Button)]) {
  tab = open_three(at: "/sites/busy")
  var models = [DayModel { entries: [] }, DayModel { entries: ["changed"] }]
  for count, (is_earlier, button) in presses {
    edit model = models[if is_earlier { 1 } else { 0 }]
    if button is :undo and model.entries.is_empty() { continue }
    model.press(button)
    tab.type("Day of the visit", if is_earlier { "2027-02-26" } else { "2027-03-01" })
    tab.click(css(if button is :undo { ".undo" } else { ".outcome[data-outcome={button.name}]" }))
    if button is :moved { finish_move(tab, "new{count}.example") }
    expect [march_1, march_1 - 3].map(day => saved_on(tab, "busy", day))
      == models.map(one => one.entries.join(" "))
  }
}

test "after any presses on two days, each Undo leaves its day as it was a press ago" (
  presses: Presses,
) {
  set_time_limit(120s)
  follows_the_model(presses + [(false, :undo), (true, :undo), (false, :undo), (true, :undo)])
}

test "Undo steps back through any three presses, and the same finding twice is one step" {
  set_time_limit(120s)
  buttons = List.filled_by(3, _ => each(Button.changed, Button.failed, Button.moved))
  follows_the_model((buttons + List.filled(4, Button.undo)).map(button => (true, button)))
}

test "on Tonight, Undo gives back the finding that was replaced, and the mark" {
  tab = open_three()
  for button in ["Changed", "Same", "Same", "Undo"] { tab.click(in_row("Ada", button)) }
  expect saved_on(tab, "ada", march_1) == "changed" and at_mark(tab) == ["Ada"]
}

test "each site has its own steps, which outlast going to another screen" {
  tab = open_three()
  for key in ["c", "f", "k", "s", "k", "k", "s"] { tab.press(key) }
  for target in ["Ada", "Undo", "Tonight", in_row("Cy", "Undo")] { tab.click(target) }
  expect pressed(tab) == ["Changed", "Failed"]
}

test "striking out a finding doesn't give back the one that it replaced" {
  tab = open_three(at: "/sites/cy")
  for target in ["Changed", "Same", in_row("Mar 1, 2027", "Strike out")] { tab.click(target) }
  expect saved_on(tab, "cy", march_1) == ""
  for target in ["Failed", "Undo"] { tab.click(target) }
  expect saved_on(tab, "cy", march_1) == ""
  for target in ["Put it back", "Undo"] { tab.click(target) }
  expect saved_on(tab, "cy", march_1) == "changed"
}

test "after a reload or a restore, Undo just takes the entry out" {
  tab = open_three(at: "/sites/cy")
  for button in ["Changed", "Same"] { tab.click(button) }
  if each(false, true) {
    tab.reload()
  } else {
    restore_backup(tab, take_backup(tab))
    for target in ["Sites", "Cy"] { tab.click(target) }
  }

  tab.click("Undo")
  expect saved_on(tab, "cy", march_1) == ""
}

test "Undo keeps what another tab has logged since, for that day or another" {
  tab = open_three(at: "/sites/cy")
  other = open_tab("/sites/cy")
  for button in ["Changed", "Same"] { tab.click(button) }
  (date, left) = each(("2027-03-01", "failed same"), ("2027-02-20", "changed failed same"))
  other.type("Day of the visit", date)
  other.click("Failed")
  wait(1s)
  tab.click("Undo")
  expect tab.texts(css(".ledger b")).join(" ") == left
  expect tab.has_text(css("body"), "nothing was taken back") == (date == "2027-03-01")
}

test "once Undo has refused, a second one takes out the other tab's finding" {
  tab = open_three(at: "/sites/cy")
  for button in ["Changed", "Same"] { tab.click(button) }
  open_tab("/sites/cy").click("Failed")
  wait(1s)
  tab.click("Undo")
  expect tab.has_text(css(".toast"), "nothing was taken back")
  expect saved_on(tab, "cy", march_1) == "failed"
  tab.click("Undo")
  expect saved_on(tab, "cy", march_1) == ""
}

test "a finding goes back ahead of the move that followed it, though an earlier one is struck out" {
  tab = open_three(at: "/sites/cy")
  log_move(tab, "first.example")
  tab.click("Changed")
  log_move(tab, "second.example")
  for target in ["Same", in_row("to first.example", "Strike out"), "Undo"] { tab.click(target) }
  expect saved_on(tab, "cy", march_1) == "changed moved"
}
