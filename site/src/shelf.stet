// The sites as they're saved in the browser. Claims in app.stet say what may come and go.
import storage
import ./rules/site { Site }

// Each site is a record of its own, so two tabs that log different sites can't undo each other.
live records = storage.records<Site>("sites")

pub live is_loading = @records.is_loading
pub live is_unavailable = @records.is_unavailable
pub live unreadable_count = @records.unreadable.size
pub live sites = @records.all.values()

pub fn find(id: Str) -> Site? { @records.all.get(id) }

pub fn put(site: Site) { @records.set(site.id, site) }

pub fn remove(site: Site) { @records.remove(site.id) }

// The sites that can't be read go too.
pub fn clear() {
  for id in @records.all.keys() + @records.unreadable { @records.remove(id) }
}

// Waits for the changes so far to reach the disk, and returns false if they don't.
pub fn finish_saving() -> Bool {
  // `has_failed` is about an earlier save until this one ends. Storage answers a tab's calls in
  // order, so that's over by the time that a later read is.
  await next_draw()
  _ = await Storage.get_file("sites/")
  await until @records.is_saved or @records.has_failed
  @records.is_saved
}
