// A log of visits to personal websites, which estimates how often each one changes and plans a
// round for the evening. The rules are in rules/, and what's saved is in book.stet.
import calls { CallError }
import widgets/dialog
import ./book
import ./parts/layout { Layout }
import ./rules/backup
import ./rules/register
import ./rules/revision
import ./rules/sample
import ./screens/about
import ./screens/index_freshness
import ./screens/one_site
import ./screens/sites
import ./screens/tonight
import ./shelf
import ./today { DeviceClock, WallClock }

with WallClock = DeviceClock {}

// Restoring a backup can't be undone, so the page only does it after a yes.
claim before book.replace_with(_) { dialog.confirm returned true }
claim never uses shelf.clear except [book.replace_with]

// A site that has entries is only removed after a yes too, unless it's one of the sample's.
claim before shelf.remove(site) {
  site.history.visits.is_empty() or sample.is_sample(site) or dialog.confirm returned true
}

// No site is saved without going through one of the rules that keep the book sound.
claim before shelf.put(site) {
  (any revision.apply returned revised { identical(revised, site) })
    or (any register.admit returned admission { admission.admitted.has(site) })
    or (any backup.read returned found { found.sites.has(site) })
}

// The day that's drawn may be over, so whatever is dated reads the clock at that very press.
claim before revision.apply(change, _, _) {
  if change is (:log(_) | :put_off_until(some(_))) { DeviceClock.now called }
}

view NotFound(error: CallError) at else in Layout {
  <title>"Not found · Visiting Book"</title>
  <div class="empty"><h1>{error.message}</h1><a href="/">"Back to tonight’s round"</a></div>
}
