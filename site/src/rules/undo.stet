// Taking back what was logged for one day of one site.
import ./history { Day, History, Visit }
import ./revision { Replaced, Revision }
import ./site { Site }

part lemmas/undo

// A finding that was logged, and any that it replaced.
data Press { finding: Visit, replaced: Replaced? }

// The findings that were logged for the day and haven't been taken back, oldest first.
pub type Trail { presses: List<Press> = [] }

pub fn Trail.new() -> Trail { Trail {} }

// The revision that logs a finding. The trail gives it out, since it first has to note what that
// will replace, which the history won't have afterward.
pub fn Trail.step_forward(edit self, history: History, finding: Visit) -> Revision {
  is_repeat = @presses.last()?.finding == finding and history.on(finding.day).last() == finding
  if not is_repeat {
    @presses.push(Press { finding, replaced: replaced_by(finding, history) })
  }

  :log(finding)
}

fn replaced_by(finding: Visit, history: History) -> Replaced? {
  position = try history.visits.find_last_where(other => finding.corrects(other))
  day_end = history.visits.find_where(other => other.day > finding.day) else history.visits.size
  last_of_day = day_end - 1
  Replaced { finding: history.visits[position], places_earlier: last_of_day - position }
}

pub data Superseded {}

pub fn Superseded.explain(self) -> Literal {
  "That day’s finding isn’t the one that you last logged here, so nothing was taken back."
}

// The revision that takes back the latest entry that was logged for the day, if there is one.
pub fn Trail.step_back(edit self, history: History, day: Day) -> Revision? {
  position = try history.visits.find_last_where(visit => visit.was_logged_on(day))
  visit = history.visits[position]
  if not visit.is_finding() { return :strike_out(position, visit) }
  press = @presses.pop() else return :strike_out(position, visit)

  // It came some other way, as from another tab, so the trail doesn't lead back from here.
  if press.finding != visit {
    @presses.clear()
    fail Superseded {}
  }

  replaced = press.replaced else return :strike_out(position, visit)
  :swap_back(position, visit, replaced)
}

// Undo after a finding that isn't the one pressed last leaves the whole site just as it was. It
// leaves the trail as it was too, so the next Undo steps further back.
pub fn is_undone_exactly(trail: Trail, site: Site, finding: Visit, sites: [Site]) -> Bool {
  proved require finding.is_finding() and site.history.has_one_finding_a_day()
  proved require trail.presses.last()?.finding != finding
  claim result

  spec visits = site.history.visits
  spec end = visits.find_where(other => other.day > finding.day) else visits.size
  var noted = copy trail
  logging = noted.step_forward(site.history, finding)
  logged = revision.apply(logging, site, sites) catch _ { return false }
  spec after = logged.history.visits
  prove after == history.in_its_place(finding, visits.filter(other => not finding.corrects(other)))
  proof logging_replaces_in_place(site.history, finding)
  prove if visits.find_last_where(other => finding.corrects(other)) is some(at) {
    at < end
      and after == visits[..at] + visits[at + 1..end] + [finding] + visits[end..]
      and after.find_last_where(visit => visit.was_logged_on(finding.day)) == end - 1
  } else {
    after == visits[..end] + [finding] + visits[end..]
      and after.find_last_where(visit => visit.was_logged_on(finding.day)) == end
  }

  change = (noted.step_back(logged.history, finding.day) catch _ { return false }) else return false
  prove noted == trail
  prove if visits.find_last_where(other => finding.corrects(other)) is some(at) {
    change == :swap_back(end - 1, finding, Replaced {
      finding: visits[at],
      places_earlier: end - 1 - at,
    }) and after[..end - 1] + after[end..] == visits[..at] + visits[at + 1..]
  } else {
    change == :strike_out(end, finding)
  }

  undone = revision.apply(change, logged, sites) catch _ { return false }
  prove undone.history.visits == visits
  undone == site and noted == trail
}
