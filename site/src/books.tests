// Books for page tests to open, and ways to read back what's shown or saved. What the keeper does
// in them is in steps.tests. A test's clock starts on March 1, 2027.
import json
import test_tabs { BrowserTab, css, open_tab }
import ./rules/backup { Backup }
import ./rules/histories { history_of }
import ./rules/history { Outcome }
import ./rules/site { Aim, Evening, Minutes, Settings, Site }

pub const march_1 = 20_878

// Each visit is given as the number of days before March 1 that it was made.
pub fn site_named(name: Str, visits: [(Int, Outcome)], minutes: Minutes = 3) -> Site {
  id = name.lower_ascii()
  Site {
    id,
    name,
    first_address: "https://{id}.example",
    added: march_1 - (visits.first()?.0 else 0),
    minutes,
    history: history_of(visits.map(((ago, outcome)) => (march_1 - ago, outcome))),
  }
}

// The figures in the comments were worked out apart from the page.
pub fn neighbors() -> List<Site> {
  [
    // It changes every 9.9 days, so has a 33% chance after four.
    site_named("Ann", [(25, :same), (18, :changed), (11, :changed), (4, :same)], minutes: 2),
    // It changes every 150 days, so has a 28% chance after fifty.
    site_named("Bo", [(90, :same), (50, :same)], minutes: 10),
    // With no evidence it's taken to change every 30 days, so has a 49% chance after twenty.
    site_named("Cy", [(20, :same)], minutes: 5),
    // Its retry is due today, and it has a 28% chance after ten days.
    site_named("Di", [(10, :same), (1, :failed)]),
    // Its retry is in three days.
    site_named("Ed", [(60, :same), (4, :failed), (1, :failed)]),
    site_named("Flo", [(70, :same), (40, :failed), (33, :failed), (26, :failed), (19, :failed)]),
    site_named("Gus", [(1, :same)]),
  ]
}

// These come up again and again in the cases for the aim, importance and gaps.
pub fn ada() -> Site { site_named("Ada", [(13, :same)]) }

pub fn busy() -> Site {
  site_named("Busy", [
    (13, :same), (11, :changed), (9, :changed), (7, :changed), (5, :changed), (3, :changed),
  ])
}

pub fn cy() -> Site { site_named("Cy", [(20, :same)]) }

pub fn newcomer() -> Site { site_named("New", []) }

pub fn backup_of(sites: List<Site>, settings: Settings = Settings {}) -> Text {
  backup.write(Backup { settings, sites })
}

pub fn open_book(
  sites: [Site],
  at: Str = "/",
  aim: Aim? = none,
  browser: Str = "tab",
) -> BrowserTab {
  tab = open_tab(at, browser: browser)
  if aim is some(chosen) {
    tab.store(:local, "settings", json.encode(Settings { aim: chosen }))
  }

  for site in sites { tab.store_file("sites/{site.id}", json.encode(site).bytes) }
  tab.reload()
  tab
}

// The evening has room for two sites.
pub fn open_short_evening(sites: [Site]) -> BrowserTab { open_evening(sites, minutes: 6) }

// The round is Cy, Ada and Busy.
pub fn open_three(at: Str = "/", browser: Str = "tab") -> BrowserTab {
  open_evening([ada(), busy(), cy()], at: at, browser: browser)
}

// The gap is too long to matter.
pub fn open_evening(
  sites: [Site],
  minutes: Evening = 30,
  at: Str = "/",
  browser: Str = "tab",
) -> BrowserTab {
  tab = open_book(sites, at: at, browser: browser)
  tab.store(:local, "settings", json.encode(Settings { evening: minutes, max_gap: 180 }))
  tab.reload()
  tab
}

pub fn saved_site(tab: BrowserTab, id: Str) -> Site {
  file = tab.stored_file("sites/{id}") else panic("that site isn't saved")
  json.try_decode<Site>(file.text()) else panic("that site can't be read")
}

// What's saved for a site on a day, in order, as in "changed moved".
pub fn saved_on(tab: BrowserTab, id: Str, day: Int) -> Text {
  saved_site(tab, id).history.on(day).map(visit => visit.outcome.word()).join(" ")
}

pub fn at_mark(tab: BrowserTab) -> List<Text> { tab.texts(css(".stop[aria-current] .name")) }

pub fn round_names(tab: BrowserTab) -> List<Text> { tab.texts(css(".stop .name")) }

pub fn table_names(tab: BrowserTab) -> List<Text> { tab.texts(css(".row-link")) }

pub fn listed_as_put_off(tab: BrowserTab) -> List<Text> { tab.texts(css(".put-off li > div")) }

pub fn pressed(tab: BrowserTab) -> List<Text> { tab.texts(css(".outcome[aria-pressed=true]")) }
