// The book, which is saved in the browser. Other files change it only through the functions here.
import page
import storage
import unicode
import widgets/toasts
import ./rules/backup { Backup }
import ./rules/freshness
import ./rules/history { Day, DayTaken, Finding, Visit }
import ./rules/intake { Newcomer }
import ./rules/moving { Refusal }
import ./rules/profile
import ./rules/register { Admission }
import ./rules/revision { Revision }
import ./rules/round
import ./rules/sample
import ./rules/site { Aim, Details, Evening, MaxGap, Minutes, Preference, Settings, Site }
import ./rules/standing
import ./rules/undo { Trail }
import ./shelf
import ./today { When }

live saved_settings = storage.slot("settings", Settings {})

// What Undo needs for each site and day. It isn't saved.
var trails = Map<(Text, Day), Trail>()

pub live settings = @saved_settings.value

// The last tie in a round goes by this order, which is the same after a reload.
pub live sites = shelf.sites.sorted_by(site => (unicode.lower(site.name), site.id[..]))

// Two tabs can add one address in the same moment, and an earlier version let flaws in. Such a book
// is kept whole, for the keeper to mend.
pub live flaw = register.first_flaw(@sites)

pub live profiles = @sites.map(site => profile.of(site, today.shown, @settings.max_gap))
pub live standings = @sites.map(site => standing.at_start_of(today.shown, site, @settings.max_gap))
pub live stops = round.plan(@standings, @settings.evening, @settings.aim)
pub live fresh_now = freshness.on(today.shown, @profiles)

pub fn find(id: Str) -> Site? { shelf.find(id) }

// Leaves out any that are no longer in the book.
pub fn find_all(ids: [Text]) -> List<Site> { ids.filter_map(id => find(id)) }

pub fn set_evening(minutes: Evening) { @saved_settings.change(it => it.evening = minutes) }

pub fn set_max_gap(days: MaxGap) { @saved_settings.change(it => it.max_gap = days) }

pub fn set_aim(aim: Aim) { @saved_settings.change(it => it.aim = aim) }

fn revise(id: Str, change: Revision) { revise_among(@sites, id, change) }

// Every change to a site goes through here.
fn revise_among(all_sites: [Site], id: Str, change: Revision) {
  site = find(id) else return
  revised = revision.apply(change, site, all_sites) catch refusal {
    why: Text = match refusal {
      Refusal(clash) => clash.explain()
      DayTaken(taken) => taken.explain()
    }

    toasts.show(why, kind: :error)
    return
  }

  shelf.put(revised)
}

pub fn log_finding(id: Str, when: When, outcome: Finding) {
  site = find(id) else return
  finding = Visit { day: when.at_this_press(), outcome }
  edit trail = @trails.get_or_insert((site.id, finding.day), Trail())
  change = trail.step_forward(site.history, finding)
  revise(id, change)
}

// Fails with a Refusal if the site can't move to what was typed.
pub fn log_move(id: Str, when: When, typed: Str) {
  site = find(id) else return
  day = when.at_this_press()
  to = moving.destination(typed, site, day, @sites)
  revise(id, :log(Visit { day, outcome: :moved(to) }))
}

// Takes back the latest entry that was logged for that day, and gives back any that it replaced.
pub fn take_back(id: Str, when: When) {
  site = find(id) else return
  day = when.at_this_press()
  edit trail = @trails.get_or_insert((site.id, day), Trail())
  change = trail.step_back(site.history, day) catch refusal {
    toasts.show(refusal.explain(), kind: :error)
    return
  }

  revise(id, change else return)
}

pub fn strike_out(id: Str, position: Int, visit: Visit) { revise(id, :strike_out(position, visit)) }

pub fn put_back(id: Str, position: Int, visit: Visit) { revise(id, :put_back(position, visit)) }

pub fn describe(id: Str, details: Details) { revise(id, :describe(details)) }

pub fn put_off(id: Str, day: Day) { revise(id, :put_off_until(day)) }

pub fn bring_back(id: Str) { revise(id, :put_off_until(none)) }

// No address changes here, so the book needn't be sorted again after each site.
pub fn prefer_each(preferences: Map<Text, Preference>) {
  all_sites = copy @sites
  for id, preference in preferences { revise_among(all_sites, id, :prefer(preference)) }
}

// Every site joins the book through here. It returns those that clash with one that's there.
pub fn admit(arrivals: [Site]) -> List<Site> {
  Admission { admitted, refused } = register.admit(arrivals, @sites)
  for site in admitted { shelf.put(site) }
  refused
}

pub fn add(newcomers: [Newcomer], minutes: Minutes, last_read: Day?) {
  day = today.at_this_press()
  _ = admit(newcomers.map(one => one.as_site(page.uuid(), day, minutes, last_read)))
}

// Claims in app.stet say when the keeper has to be asked first.
pub fn remove(leaving: [Site]) {
  for site in leaving { shelf.remove(site) }
}

// Waits for the book to be saved, and returns false if it couldn't be.
pub fn replace_with(backup: Backup) -> Bool {
  proved require register.is_sound(backup.sites)

  @trails.clear()
  shelf.clear()
  for site in backup.sites { shelf.put(site) }
  @saved_settings.set(backup.settings)
  await shelf.finish_saving() and not @saved_settings.has_failed
}

pub live has_sample = @sites.any(site => sample.is_sample(site))

pub fn add_sample() { _ = admit(sample.sites(today.at_this_press())) }
