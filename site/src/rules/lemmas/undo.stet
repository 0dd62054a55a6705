// A fact about logging that the proof in undo.stet rests on.
part of undo

proof fn logging_replaces_in_place(before: History, finding: Visit) {
  require before.has_one_finding_a_day()

  spec visits = before.visits
  spec end = visits.find_where(other => other.day > finding.day) else visits.size
  spec kept = visits.filter(other => not finding.corrects(other))
  claim history.in_its_place(finding, kept)
    == if visits.find_last_where(other => finding.corrects(other)) is some(at) {
      visits[..at] + visits[at + 1..end] + [finding] + visits[end..]
    } else {
      visits[..end] + [finding] + visits[end..]
    }

  if visits.find_last_where(other => finding.corrects(other)) is some(at) {
    prove kept == visits[..at] + visits[at + 1..]
    prove at < end
    prove (kept.find_where(other => other.day > finding.day) else kept.size) == end - 1
  } else {
    filter_all(visits, other => not finding.corrects(other))
  }
}
