// The book, which is saved in the browser. Other files change it only through the functions here.
import page
import storage
import unicode
import widgets/toasts
import ./rules/backup { Backup }
import ./rules/freshness
import ./rules/history { Day, Visit }
import ./rules/intake { Newcomer }
import ./rules/profile
import ./rules/register { Admission }
import ./rules/round
import ./rules/sample
import ./rules/site { Details, Evening, MaxGap, Minutes, Settings, Site }
import ./rules/standing
import ./today

// Each site is a record of its own, so two tabs that log different sites can't undo each other.
live records = storage.records<Site>("sites")
live saved_settings = storage.slot("settings", Settings {})

pub live is_loading = @records.is_loading
pub live is_unavailable = @records.is_unavailable
pub live unreadable_count = @records.unreadable.size
pub live settings = @saved_settings.value

// The order is fixed, so that ties in the round fall the same way after a reload.
pub live sites = @records.all.values().sorted_by(site => (unicode.lower(site.name), site.id[..]))

pub live profiles = @sites.map(site => profile.of(site, today.day, @settings.max_gap))
pub live standings = @sites.map(site => standing.at_start_of(today.day, site, @settings.max_gap))
pub live stops = round.plan(@standings, @settings.evening)
pub live fresh_now = freshness.on(today.day, @profiles)

pub fn find(id: Str) -> Site? { @records.all.get(id) }

pub fn set_evening(minutes: Evening) { @saved_settings.change(it => it.evening = minutes) }

pub fn set_max_gap(days: MaxGap) { @saved_settings.change(it => it.max_gap = days) }

pub fn log(id: Str, visit: Visit) { @records.change(id, site => site.history.log(visit)) }

pub fn strike_out(id: Str, position: Int, visit: Visit) {
  @records.change(id, site => site.history.strike_out(position, visit))
}

pub fn put_back(id: Str, position: Int, visit: Visit) {
  @records.change(id, site => site.history.put_back(position, visit))
}

// Every site joins the book through here. It returns those that clash with one that's there.
fn admit(arrivals: [Site]) -> List<Site> {
  Admission { admitted, refused } = register.admit(arrivals, @sites)
  for site in admitted { @records.set(site.id, site) }
  refused
}

// Knowing when the sites were last read makes the first visit to each count as evidence.
pub fn add(newcomers: [Newcomer], minutes: Minutes, last_read: Day?) {
  var arrivals = List<Site>()
  for Newcomer { address, name } in newcomers {
    var site = Site { id: page.uuid(), name, first_address: address, added: today.day, minutes }
    if last_read is some(day) { site.history.log(Visit { day, outcome: :same }) }
    arrivals.push(site)
  }

  _ = admit(arrivals)
}

pub fn describe(id: Str, details: Details) { @records.change(id, site => site.describe(details)) }

pub action remove(ids: List<Text>) {
  overlap if running

  removed = ids.filter_map(id => find(id))
  for site in removed { @records.remove(site.id) }
  if not await toasts.show_with_button("Removed {named(removed)}.", "Undo") { return }

  // This is the only copy of their visits, so the keeper gets time to clear the way.
  var refused = admit(removed)
  while not refused.is_empty() {
    why = "{named(refused)} couldn’t be put back, since the book would have the same site twice."
    if not await toasts.show_with_button(why, "Try again", kind: :error, duration: 5m) { return }
    refused = admit(refused)
  }
}

fn named(sites: [Site]) -> Text {
  if sites is [only] { only.name } else { sites.size.with_noun("site", "sites") }
}

pub fn replace_with(backup: Backup) {
  proved require register.is_sound(backup.sites)

  for id in @records.all.keys() { @records.remove(id) }
  for site in backup.sites { @records.set(site.id, site) }
  @saved_settings.set(backup.settings)
}

pub live has_sample = @sites.any(site => sample.is_sample(site))

pub fn add_sample() { _ = admit(sample.sites(today.day)) }

pub fn remove_sample() {
  remove(@sites.filter(site => sample.is_sample(site)).map(site => site.id))
}
