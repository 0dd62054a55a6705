// Taking back what was logged for one day of one site.
import ./history { Day, History, Visit }
import ./revision { Replaced, Revision }
import ./site { Site }

part specs/undo, lemmas/undo

// A finding that was logged, and any that it replaced.
data Press { finding: Visit, replaced: Replaced? }

// The findings that were logged for the day and haven't been taken back, oldest first.
pub type Trail { presses: List<Press> = [] }

pub fn Trail.new() -> Trail { Trail {} }

// The revision that logs a finding. The trail gives it out, since it first has to note what that
// will replace, which the history won't have afterward.
pub fn Trail.step_forward(edit self, history: History, finding: Visit) -> Revision {
  is_repeat = @presses.last()?.finding == finding and history.on(finding.day).last() == finding
  if not is_repeat {
    @presses.push(Press { finding, replaced: replaced_by(finding, history) })
  }

  :log(finding)
}

fn replaced_by(finding: Visit, history: History) -> Replaced? {
  position = try history.visits.find_last_where(other => finding.corrects(other))
  day_end = history.visits.find_where(other => other.day > finding.day) else history.visits.size
  last_of_day = day_end - 1
  Replaced { finding: history.visits[position], places_earlier: last_of_day - position }
}

pub data Superseded {}

pub fn Superseded.explain(self) -> Literal {
  "That day’s finding isn’t the one that you last logged here, so nothing was taken back."
}

// The revision that takes back the latest entry that was logged for the day, if there is one.
pub fn Trail.step_back(edit self, history: History, day: Day) -> Revision? {
  position = try history.visits.find_last_where(visit => visit.was_logged_on(day))
  visit = history.visits[position]
  if not visit.is_finding() { return :strike_out(position, visit) }
  press = @presses.pop() else return :strike_out(position, visit)

  // It came some other way, as from another tab, so the trail doesn't lead back from here.
  if press.finding != visit {
    @presses.clear()
    fail Superseded {}
  }

  replaced = press.replaced else return :strike_out(position, visit)
  :swap_back(position, visit, replaced)
}
