// What's proved of a finding and then an Undo.
part of undo

// Undo after a finding that isn't the one pressed last leaves the whole site just as it was. It
// leaves the trail as it was too, so the next Undo steps further back.
pub proof fn undo_leaves_the_site_as_it_was(
  trail: Trail,
  site: Site,
  finding: Visit,
  sites: [Site],
) {
  require finding.is_finding() and site.history.has_one_finding_a_day()
  require trail.presses.last()?.finding != finding
  claim if logged_and_undone(trail, site, finding, sites) returns after {
    after == some((site, trail))
  }
}
