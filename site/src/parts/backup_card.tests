import test_tabs { BrowserTab, css, open_tab, role }
import ../books { backup_of, cy, neighbors, open_book, round_names, site_named }
import ../rules/site { Settings }
import ../steps {
  add_sites, choose_backup, edit_site, log_move, restore_backup, restore_on_phone, take_backup,
}

with test_tabs

test "a backup takes the sites and the settings to another browser" {
  tab = open_book(neighbors())
  tab.type("Time to spend", "15")
  downloaded = take_backup(tab)
  tab.click("Download visits as CSV")
  expect tab.downloads().map(file => file.name)
    == ["visiting-book-2027-03-01.json", "visits-2027-03-01.csv"]
  expect tab.downloads()[1].text().lines().size == 19

  phone = open_tab("/about", browser: "phone")
  phone.click("Sites")
  add_sites(phone, "replaced.example")
  phone.back()
  choose_backup(phone, downloaded)
  expect phone.has_text(
    role(:dialog),
    "has 7 sites and 18 visits. They’ll replace the 1 site and 0 visits here.",
  )
  phone.click("Restore")
  phone.visit("/")
  expect round_names(phone) == ["Bo", "Di", "Ann"]
  phone.click("Sites")
  expect phone.is_visible("7 sites in the book")
}

test "a file that isn't a backup, or a change of mind, leaves the book alone" {
  tab = open_book(neighbors(), at: "/about")
  choose_backup(tab, "hello")
  expect tab.has_text(css(".toast"), "Nothing was changed.")
  choose_backup(tab, `{"settings":{},"sites":[]}`)
  tab.click("Cancel")
  tab.click("Sites")
  expect tab.is_visible("7 sites in the book")
}

test "a backup that breaks the book's rules says how, and leaves the book alone" {
  tab = open_book(neighbors(), at: "/about")
  sites = [site_named("Ann", [(2, :same), (1, :failed)]), site_named("Bo", [])]
  good = backup_of(sites)
  (bad, why) = each(
    (good.replace("bo.example", "ann.example"), "Ann and Bo are the same site"),
    (good.replace("20877", "20876"), "Ann has more than one finding for 2027-02-27."),
  )
  choose_backup(tab, bad)
  expect tab.has_text(css(".toast"), why) and not tab.is_visible(role(:dialog))
  tab.click("Sites")
  expect tab.is_visible("7 sites in the book")
}

test "a saved site that can't be read is reported, and isn't erased" {
  tab = open_book(neighbors())
  tab.store_file("sites/ann", "damaged".bytes)
  tab.reload()
  expect tab.has_text(role(:alert), "1 saved site couldn’t be read")
  expect round_names(tab) == ["Bo", "Di", "Cy"] and tab.stored_file("sites/ann") is not none
}

fn backup_of_moss() -> Text {
  backup_of([site_named("Moss", [(9, :same)])], settings: Settings { evening: 15 })
}

fn says(tab: BrowserTab, words: Str) -> Bool { tab.has_text(css("body"), words) }

test "a restore clears a saved site that can't be read, and its question says so" {
  tab = open_book(neighbors(), at: "/about")
  tab.store_file("sites/ann", "damaged".bytes)
  tab.reload()
  expect says(tab, "1 saved site couldn’t be read")
  choose_backup(tab, backup_of_moss())
  expect tab.has_text(role(:dialog), "1 saved site that couldn’t be read will be erased too.")
  tab.click("Restore")
  expect says(tab, "The book has been restored.") and not says(tab, "couldn’t be read")
  tab.reload()
  expect not says(tab, "couldn’t be read")
}

test "with storage full, a restore says that the book couldn't be saved" {
  tab = open_book(neighbors(), at: "/about")
  tab.set_storage_full(true)
  restore_backup(tab, backup_of_moss())
  expect not says(tab, "has been restored") and says(tab, "The book couldn’t be saved")
}

fn stored_ids(tab: BrowserTab) -> List<Text> {
  ids: List<Text> = ["ann", "moss", "damaged"]
  ids.filter(id => tab.stored_file("sites/{id}") is not none)
}

type Trouble = nothing | full | was_full | still_full

test "whatever state storage is in, a restore is reported just when it holds the backup alone" {
  set_time_limit(120s)
  (trouble, damaged) = (each(Trouble.all), each("", "sites/damaged", "sites/moss"))
  tab = open_book(neighbors()[..1])
  if not damaged.is_empty() { tab.store_file(damaged, "damaged".bytes) }
  tab.reload()
  tab.set_storage_full(trouble != :nothing)
  if trouble is (:was_full | :still_full) { tab.click("Same") }
  tab.set_storage_full(trouble is (:full | :still_full))
  tab.click("Guide & backup")
  choose_backup(tab, backup_of_moss())
  expect tab.has_text(role(:dialog), "couldn’t be read") == not damaged.is_empty()

  has_room = trouble is (:nothing | :was_full)
  (right, wrong) = if has_room {
    ("The book has been restored.", "The book couldn’t be saved")
  } else {
    ("The book couldn’t be saved", "The book has been restored.")
  }

  always(() => not says(tab, wrong), () => tab.click("Restore"))
  expect says(tab, right)
  if not has_room { return }
  tab.visit("/")
  expect stored_ids(tab) == ["moss"] and tab.value("Time to spend") == "15"
  expect round_names(tab) == ["Moss"] and not says(tab, "couldn’t be read")
}

test "a restore that failed can be tried again once there's room" {
  tab = open_book(neighbors(), at: "/about")
  for is_full in [true, true, false] {
    tab.set_storage_full(is_full)
    restore_backup(tab, backup_of_moss())
    expect says(tab, "has been restored") == not is_full
    expect says(tab, "The book couldn’t be saved") == is_full
    tab.click(css(".toast button"))
  }

  tab.visit("/")
  expect round_names(tab) == ["Moss"] and tab.value("Time to spend") == "15"
}

test "declining a restore keeps a saved site that can't be read" {
  tab = open_book([], at: "/about")
  tab.store_file("sites/damaged", "damaged".bytes)
  choose_backup(tab, backup_of_moss())
  tab.click("Cancel")
  expect stored_ids(tab) == ["damaged"] and says(tab, "couldn’t be read")
}

fn has_cy_as_he_left_it(tab: BrowserTab) -> Bool {
  tab.visit("/sites/cy")
  is_kept = tab.is_visible("Minor") and tab.is_visible("Maximum gap: 14 days, its own")
  tab.visit("/")
  is_kept and tab.attribute("Find changes", "aria-pressed") == "true"
}

test "the aim, importance and gap outlast a move, Undo after Remove, and a backup" {
  tab = open_book([cy()])
  edit_site(tab, "cy", "Importance", "Minor")
  edit_site(tab, "cy", "Own gap, in days", "14")
  tab.click("Find changes")
  log_move(tab, "cyril.example", by: "Log the move")
  for target in ["Cy", "Remove", css("dialog button", text: "Remove"), "Undo"] { tab.click(target) }
  expect has_cy_as_he_left_it(tab) and tab.is_visible("cyril.example")

  good = take_backup(tab)
  phone = restore_on_phone(good)
  expect has_cy_as_he_left_it(phone)

  phone.visit("/about")
  choose_backup(phone, good.replace(`"own_gap":14`, `"own_gap":6`))
  expect says(phone, "Nothing was changed.") and not phone.is_visible(role(:dialog))
  expect has_cy_as_he_left_it(phone)
}
