// How the book reasons, and its backups.
import ../parts/backup_card { BackupCard }
import ../parts/layout { Layout }

pub view About() at "/about" in Layout {
  <title>"Guide and backup · Visiting Book"</title>
  <header><h1>"How the book reasons"</h1></header>
  <div class="with-aside">
    <article>
      <h2>"Updates hide between visits"</h2>
      <p>
        "“Changed” means one update or several, and you can’t tell which. If six of eight weekly "
        "visits found a change, there were probably about ten updates. So the book doesn’t divide "
        "changes by days. It looks for the steady, random pace that makes your whole record most "
        "likely, starting from a loose guess of once a month."
      </p>
      <h2>"The round"</h2>
      <p>
        "Sites past their maximum gap come first, with the most days past it at the top. Then come "
        "retries, and then promising sites, each by score × weight ÷ minutes. A tie goes to the "
        "more important site, and then by name. A site with less than a one in ten chance of a "
        "change is left alone, even if there’s time. Any visit that you log today uses some of the "
        "evening, and the day turns at four in the morning."
      </p>
      <h2>"Your aim sets the score"</h2>
      <p>
        "“Keep the index fresh” scores a site by a visit’s worth in days: (chance of a change × "
        "days between changes) − (chance of no change × days unseen). A site that changes every "
        "day is worth little, since it’s stale again by morning, and one that you’ve never seen is "
        "worth 30. “Find changes” scores a site by its chance of a change. Choose on Tonight or "
        "Freshness."
      </p>
      <h2>"Some sites matter more"</h2>
      <p>
        "A Favorite weighs 3, an Ordinary site 1, and a Minor one ⅓. That counts in the round and "
        "in the index’s freshness, where past days use today’s weights. The worth that’s shown "
        "leaves out the weight, and no favorite goes ahead of a site that’s more overdue."
      </p>
      <h2>"A site can have its own gap"</h2>
      <p>
        "It can be from 7 to 365 days, shorter or longer than the book’s. Left blank, it follows "
        "the book’s. Set a site’s gap and importance with Edit, or select rows in Sites to set "
        "many at once. Neither they nor the aim change a site’s history, pace or chance of a "
        "change."
      </p>
      <h2>"Putting a site off isn’t a visit"</h2>
      <p>
        "“Not tonight” puts a site off until tomorrow, and its page takes any day up to 90 days "
        "ahead. Until then its minutes go to the next sites that fit, and its history, pace, chance "
        "of a change and strikes are untouched. It still comes first whenever it’s overdue, so to "
        "keep it out for longer than its maximum gap, give it a longer gap of its own."
      </p>
      <h2>"A failed visit tells you nothing"</h2>
      <p>
        "It doesn’t slow the site’s pace, freshen your copy or restart its gap. If you keep to "
        "the retries, they come after 1, 2, 4 and then every 7 days. The site sits out of the "
        "round in between, even if it’s overdue."
      </p>
      <h2>"Gone takes weeks"</h2>
      <p>
        "The first failure is a strike, and so is each that comes a week or more after the last "
        "strike. With four, a site is called gone, and leaves your rounds and the freshness chart. "
        "It keeps its page, and any visit on which it loads wipes the strikes. The forecast counts "
        "every site that isn’t gone today, even one that soon will be."
      </p>
      <h2>"A move keeps everything"</h2>
      <p>
        "The site keeps its visits, its pace and its old addresses. A move is that evening’s visit, "
        "and wipes any strikes, but it isn’t a sight of the site’s pages. They count as unseen "
        "until you log Changed or Same."
      </p>
      <h2>"“Last read” starts the clock"</h2>
      <p>
        "If you give that day when you add a site, your next finding is measured from it. It says "
        "nothing of the days before, and takes no time from your evening."
      </p>
    </article>
    <aside><BackupCard/></aside>
  </div>
}
