import test_tabs { BrowserTab, css, open_tab }
import ../books { ada, busy, cy, newcomer, open_book, round_names }
import ../steps { restore_backup }

with test_tabs

// The page wrote this before a book had an aim. It has Busy, Cy and New.
fn old_backup(evening: Int) -> Text {
  sites = `{"id":"busy","name":"Busy","first_address":"https://busy.example","added":20865,"minutes":3,"note":"","history":{"visits":[{"day":20865,"outcome":"same"},{"day":20867,"outcome":"changed"},{"day":20869,"outcome":"changed"},{"day":20871,"outcome":"changed"},{"day":20873,"outcome":"changed"},{"day":20875,"outcome":"changed"}]}},{"id":"cy","name":"Cy","first_address":"https://cy.example","added":20858,"minutes":3,"note":"","history":{"visits":[{"day":20858,"outcome":"same"}]}},{"id":"new","name":"New","first_address":"https://new.example","added":20878,"minutes":3,"note":"","history":{"visits":[]}}`
  `{"settings":{"evening":` + "{evening}" + `,"max_gap":45},"sites":[` + sites + "]}"
}

fn restore_for_tonight(tab: BrowserTab, text: Str) {
  tab.visit("/about")
  restore_backup(tab, text)
  tab.visit("/")
}

fn aim_shown(tab: BrowserTab) -> List<Text> {
  tab.texts(css("[aria-label=Aim] [aria-pressed=true]"))
}

test "an old backup starts on keeping the index fresh, and its round says what each visit is worth" {
  tab = open_book([cy()], aim: :changes)
  restore_for_tonight(tab, old_backup(30))
  expect aim_shown(tab) == ["Keep the index fresh"] and round_names(tab) == ["New", "Cy", "Busy"]
  expect tab.texts(css(".why")) == [
    "Never seen · worth 30.0 days · 3 min",
    "49% likely changed · seen 20 days ago · worth 4.3 days · 3 min",
    "67% likely changed · seen 3 days ago · worth 0.8 days · 3 min",
  ]
  expect tab.texts(css(".fresh-now")) == ["28%"]
}

test "the aim decides who gets a short evening, and is remembered" {
  tab = open_tab("/")
  restore_for_tonight(tab, old_backup(6))
  expect round_names(tab) == ["New", "Cy"] and tab.texts(css(".fresh-now")) == ["28%"]
  tab.click("Find changes")
  for _ in 0..2 {
    expect round_names(tab) == ["New", "Busy"] and aim_shown(tab) == ["Find changes"]
    expect tab.texts(css(".why"))
      == ["Never seen · 3 min", "67% likely changed · seen 3 days ago · 3 min"]
    expect tab.texts(css(".fresh-now")) == ["28%"]
    tab.reload()
  }
}

test "a book that was saved with no aim starts on the first, and keeps its other settings" {
  tab = open_book([busy(), cy(), newcomer()])
  tab.store(:local, "settings", `{"evening":6,"max_gap":90}`)
  tab.reload()
  expect round_names(tab) == ["New", "Cy"] and tab.value("Maximum gap, in days") == "90"
}

test "the forecast's rounds follow the aim" {
  tab = open_book([ada(), busy(), cy(), newcomer()], at: "/freshness")
  tab.type("Time to spend", "5")
  expect tab.texts(css(".stats dd"))[1..3] == ["88%", "18%"]
  tab.click("Find changes")
  expect tab.texts(css(".stats dd"))[1..3] == ["84%", "18%"]
}
