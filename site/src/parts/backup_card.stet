// Takes the book out of this browser, or brings one in.
import browser
import icons { Icon }
import uploads
import widgets/dialog
import widgets/toasts
import ../book
import ../rules/backup { Backup }
import ../rules/site { Site }
import ../shelf
import ../today
import ../words

fn download_backup() {
  text = backup.write(Backup { settings: book.settings, sites: book.sites })
  Files.download(File([text], "visiting-book-{words.date_of(today.shown)}.json"))
}

fn download_visits() {
  Files.download(
    File([backup.visits_as_csv(book.sites)], "visits-{words.date_of(today.shown)}.csv")
  )
}

action restore(file: File) {
  skip if running

  text = (await Files.read_text(file)) else ""
  found = backup.read(text) catch refusal {
    toasts.show("{refusal.explain()} Nothing was changed.", kind: :error)
    return
  }

  if not await dialog.confirm(
    "Restore this backup?",
    detail: what_restoring_does(found),
    accept: "Restore",
    is_destructive: true,
  ) {
    return
  }

  if await book.replace_with(found) {
    toasts.show("The book has been restored.", kind: :success)
  } else {
    toasts.show(
      "The book couldn’t be saved. Keep your backup, make some room, and restore it again.",
      kind: :error,
      duration: 10s,
    )
  }
}

fn what_restoring_does(found: Backup) -> Text {
  replaced =
    "The backup has {contents(found.sites)}. They’ll replace the {contents(book.sites)} here."
  if shelf.unreadable_count == 0 { return replaced }
  unreadable = shelf.unreadable_count.with_noun("saved site", "saved sites")
  "{replaced} {unreadable} that couldn’t be read will be erased too."
}

fn contents(sites: [Site]) -> Text {
  visits = sites.sum(site => site.history.visits.size)
  "{sites.size.with_noun("site", "sites")} and {visits.with_noun("visit", "visits")}"
}

pub view BackupCard() {
  <section class="card stack">
    <h2>"Keep a copy"</h2>
    <p>"Your book is only in this browser, and clearing its data would erase it."</p>
    <button class="primary" on.click={download_backup()}>
      <Icon name={icons.download}/>"Download a backup"
    </button>
    <uploads.FileButton
      accept=".json,application/json"
      multiple={false}
      on.files={for file in value { restore(file) }}
    >
      <Icon name={icons.upload}/>"Restore a backup"
    </uploads.FileButton>
    <button on.click={download_visits()}><Icon name={icons.sheet}/>"Download visits as CSV"</button>
  </section>
}
