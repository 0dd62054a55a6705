// A log of visits to personal websites, which estimates how often each one changes and plans a
// round for the evening. The rules are in rules/, and what's saved is in book.stet.
import calls { CallError }
import ./parts/layout { Layout }
import ./screens/index_freshness
import ./screens/one_site
import ./screens/sites
import ./screens/tonight

view NotFound(error: CallError) at else in Layout {
  <title>"Not found · Visiting Book"</title>
  <div class="empty"><h1>{error.message}</h1><a href="/">"Back to tonight’s round"</a></div>
}
