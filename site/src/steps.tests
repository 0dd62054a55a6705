// The keeper's steps that many page tests take.
import test_tabs { BrowserTab, css, in_row, open_tab }

// Clicks Moved, on the line that has `row` in it if there are several, and logs the move.
pub fn log_move(tab: BrowserTab, to: Str, row: Str? = none, by: Str = "enter") {
  tab.click(if row is some(text) { in_row(text, "Moved") } else { "Moved" })
  finish_move(tab, to, by: by)
}

// Fills in the dialog that Moved has opened, and leaves it by a key or by one of its buttons.
pub fn finish_move(tab: BrowserTab, to: Str, by: Str = "enter") {
  type_move(tab, to)
  if by is ("enter" | "escape") { tab.press(by) } else { tab.click(by) }
}

pub fn type_move(tab: BrowserTab, to: Str) { tab.type("New address", to) }

// Each line has to give one new site.
pub fn add_sites(tab: BrowserTab, lines: Str, last_read: Str? = none) {
  paste_sites(tab, lines)
  if last_read is some(date) { tab.type("Last read on (if you know)", date) }
  tab.click("Add {lines.lines().size.with_noun("site", "sites")}")
}

// Stops at the preview.
pub fn paste_sites(tab: BrowserTab, lines: Str) {
  tab.click("Add sites")
  tab.type("Addresses", lines)
}

// Puts a site off from its page, and comes back to the same screen.
pub fn put_off_until(tab: BrowserTab, id: Str, date: Str) {
  screen = tab.address()
  tab.visit("/sites/{id}")
  tab.type("Put off until", date)
  tab.click("Put off")
  tab.visit(screen)
}

// Sets one field in a site's Edit dialog, and comes back to the same screen.
pub fn edit_site(tab: BrowserTab, id: Str, field: Str, typed: Str) {
  screen = tab.address()
  tab.visit("/sites/{id}")
  tab.click("Edit")
  tab.type(field, typed)
  tab.click("Save")
  tab.visit(screen)
}

// Leaves the tab on Guide & backup.
pub fn take_backup(tab: BrowserTab) -> Text {
  for target in ["Guide & backup", "Download a backup"] { tab.click(target) }
  (tab.downloads().last() else panic("nothing was downloaded")).text()
}

// The tab has to be on Guide & backup, and stays there.
pub fn restore_backup(tab: BrowserTab, contents: Str) {
  choose_backup(tab, contents)
  tab.click("Restore")
}

// Stops at the question, or at the refusal.
pub fn choose_backup(tab: BrowserTab, contents: Str) {
  tab.add_file("backup.json", "application/json", contents.bytes)
  tab.click("Restore a backup")
  tab.type(css("input[type=file]"), "backup.json")
}

// Opens another browser, which has nothing saved, and restores the backup there.
pub fn restore_on_phone(contents: Str) -> BrowserTab {
  phone = open_tab("/about", browser: "phone")
  restore_backup(phone, contents)
  phone
}
