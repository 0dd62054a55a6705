// Every site in the book.
import ../book
import ../parts/add_sites { AddSitesButton }
import ../parts/layout { Layout }

pub view Sites() at "/sites" in Layout {
  <title>"Sites · Visiting Book"</title>
  <header>
    <hgroup>
      <h1>"Sites"</h1><p>"{book.sites.size.with_noun("site", "sites")} in the book"</p>
    </hgroup>
    <AddSitesButton class="primary"/>
  </header>
}
