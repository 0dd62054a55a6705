// How the book reasons, and its backups.
import ../parts/backup_card { BackupCard }
import ../parts/layout { Layout }

pub view About() at "/about" in Layout {
  <title>"Guide and backup · Visiting Book"</title>
  <header><h1>"How the book reasons"</h1></header>
  <div class="with-aside">
    <article>
      <h2>"Updates hide between visits"</h2>
      <p>
        "“Changed” means one update or several, and you can’t tell which. If six of eight weekly "
        "visits found a change, there were probably about ten updates. So the book doesn’t divide "
        "changes by days. It looks for the steady, random pace that makes your whole record most "
        "likely, starting from a loose guess of once a month."
      </p>
      <h2>"The round"</h2>
      <p>
        "Sites past your maximum gap come first, longest unseen at the top. Then come retries, and "
        "then whatever has the best chance of a change for each minute that it takes. A site with "
        "less than a one in ten chance is left alone, even if there’s time. Any visit that you log "
        "today uses some of the evening, and the day turns at four in the morning."
      </p>
      <h2>"A failed visit tells you nothing"</h2>
      <p>
        "It doesn’t slow the site’s pace, freshen your copy or restart its gap. If you keep to "
        "the retries, they come after 1, 2, 4 and then every 7 days. The site sits out of the "
        "round in between, even if it’s overdue."
      </p>
      <h2>"Gone takes weeks"</h2>
      <p>
        "The first failure is a strike, and so is each that comes a week or more after the last "
        "strike. With four, a site is called gone, and leaves your rounds and the freshness chart. "
        "It keeps its page, and any visit on which it loads wipes the strikes. The forecast counts "
        "every site that isn’t gone today, even one that soon will be."
      </p>
      <h2>"A move keeps everything"</h2>
      <p>
        "The site keeps its visits, its pace and its old addresses. A move is that evening’s visit, "
        "and wipes any strikes, but it isn’t a sight of the site’s pages. They count as unseen "
        "until you log Changed or Same."
      </p>
      <h2>"“Last read” starts the clock"</h2>
      <p>
        "If you give that day when you add a site, your next finding is measured from it. It says "
        "nothing of the days before, and takes no time from your evening."
      </p>
    </article>
    <aside><BackupCard/></aside>
  </div>
}
