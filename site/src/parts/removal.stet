// Removing sites: the question beforehand, and the Undo afterward.
import widgets/dialog
import widgets/toasts
import ../book
import ../rules/sample
import ../rules/site { Site }
import ../words

// Asks first if the sites have any entries, and returns false if the keeper declines.
pub fn remove_sites(ids: List<Text>) -> Bool {
  chosen = book.find_all(ids)
  if chosen.all(site => site.history.visits.is_empty()) {
    discard(chosen)
    return true
  }

  entries = chosen.sum(site => site.history.visits.size).with_noun("entry", "entries")
  if not await dialog.confirm(
    "Remove {words.sites(chosen)}?",
    detail: "{chosen.size.with_noun("site", "sites")} and {entries} would go from the book.",
    accept: "Remove",
    is_destructive: true,
  ) {
    return false
  }

  // Another tab may have logged a visit meanwhile, which Undo has to put back too.
  discard(book.find_all(ids))
  true
}

pub fn remove_sample() { discard(book.sites.filter(site => sample.is_sample(site))) }

action discard(removed: List<Site>) {
  overlap if running

  if removed.is_empty() { return }
  book.remove(removed)
  if not await toasts.show_with_button("Removed {words.sites(removed)}.", "Undo") { return }

  // This is the only copy of their visits, so the keeper gets time to clear the way.
  var refused = book.admit(removed)
  while not refused.is_empty() {
    named = words.sites(refused)
    why = "{named} couldn’t be put back, since the book would have the same site twice."
    if not await toasts.show_with_button(why, "Try again", kind: :error, duration: 5m) { return }
    refused = book.admit(refused)
  }
}
