// The sites as they're saved in the browser. Claims in app.stet say what may come and go.
import storage
import ./rules/site { Site }

// Each site is a record of its own, so two tabs that log different sites can't undo each other.
live records = storage.records<Site>("sites")

pub live is_loading = @records.is_loading
pub live is_unavailable = @records.is_unavailable
pub live unreadable_count = @records.unreadable.size
pub live sites = @records.all.values()

pub fn find(id: Str) -> Site? { @records.all.get(id) }

pub fn put(site: Site) { @records.set(site.id, site) }

pub fn remove(site: Site) { @records.remove(site.id) }

pub fn clear() {
  for id in @records.all.keys() { @records.remove(id) }
}
