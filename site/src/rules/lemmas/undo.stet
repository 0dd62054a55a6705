// Why the proof in specs/undo.stet holds.
part of undo

// It takes the book's steps for a finding and then an Undo, and is none if either is refused. Only
// that proof calls it. It isn't a spec function, since one of those can't see into revision.apply.
fn logged_and_undone(trail: Trail, site: Site, finding: Visit, sites: [Site]) -> (Site, Trail)? {
  proved require finding.is_finding() and site.history.has_one_finding_a_day()
  proved require trail.presses.last()?.finding != finding
  claim result == some((site, trail))

  spec visits = site.history.visits
  spec end = visits.find_where(other => other.day > finding.day) else visits.size
  var noted = copy trail
  logging = noted.step_forward(site.history, finding)
  logged = revision.apply(logging, site, sites) catch _ { return none }
  spec after = logged.history.visits
  prove after == history.in_its_place(finding, visits.filter(other => not finding.corrects(other)))
  proof logging_replaces_in_place(site.history, finding)
  prove if visits.find_last_where(other => finding.corrects(other)) is some(at) {
    at < end
      and after == visits[..at] + visits[at + 1..end] + [finding] + visits[end..]
      and after.find_last_where(visit => visit.was_logged_on(finding.day)) == end - 1
  } else {
    after == visits[..end] + [finding] + visits[end..]
      and after.find_last_where(visit => visit.was_logged_on(finding.day)) == end
  }

  change = (noted.step_back(logged.history, finding.day) catch _ { return none }) else return none
  prove noted == trail
  prove if visits.find_last_where(other => finding.corrects(other)) is some(at) {
    change == :swap_back(end - 1, finding, Replaced {
      finding: visits[at],
      places_earlier: end - 1 - at,
    }) and after[..end - 1] + after[end..] == visits[..at] + visits[at + 1..]
  } else {
    change == :strike_out(end, finding)
  }

  undone = revision.apply(change, logged, sites) catch _ { return none }
  prove undone.history.visits == visits
  (undone, noted)
}

proof fn logging_replaces_in_place(before: History, finding: Visit) {
  require before.has_one_finding_a_day()

  spec visits = before.visits
  spec end = visits.find_where(other => other.day > finding.day) else visits.size
  spec kept = visits.filter(other => not finding.corrects(other))
  claim history.in_its_place(finding, kept)
    == if visits.find_last_where(other => finding.corrects(other)) is some(at) {
      visits[..at] + visits[at + 1..end] + [finding] + visits[end..]
    } else {
      visits[..end] + [finding] + visits[end..]
    }

  if visits.find_last_where(other => finding.corrects(other)) is some(at) {
    prove kept == visits[..at] + visits[at + 1..]
  }
}
