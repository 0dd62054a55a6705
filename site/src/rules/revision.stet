// Every way that a site can change once it's in the book.
import ./address { Address }
import ./history { Day, Visit }
import ./moving { Refusal }
import ./site { Details, Preference, Site }

pub type Revision =
  | log(Visit)
  | strike_out(position: Int, visit: Visit)
  | put_back(position: Int, visit: Visit)
  // Strikes out a finding, and puts back the one that it replaced.
  | swap_back(position: Int, visit: Visit, replaced: Replaced)
  | describe(Details)
  | prefer(Preference)
  | put_off_until(Day?)

// A finding that another has replaced. The order within a day matters, and the new finding goes
// last, so the old one may have stood some places earlier in the history than the new one does.
pub data Replaced { finding: Visit, places_earlier: Int }

// The site after a revision, which is refused if it brings an address that another site has had,
// or puts back a finding on a day that has one.
pub fn apply(revision: Revision, site: Site, sites: [Site]) -> Site {
  // It gains no address that another site has had, and no second finding on a day.
  claim if succeeds {
    every known in result.addresses() {
      site.addresses().has(known)
        or every other in sites { other.id == site.id or not other.has_had(known) }
    }
  }

  claim if succeeds and site.history.has_one_finding_a_day() {
    result.history.has_one_finding_a_day()
  }

  // An edit keeps the whole history, a preference or putting off sets just its own field, and the
  // others change nothing but the history.
  claim if succeeds {
    match revision {
      :describe(_) => result.id == site.id
        and identical(result.history, site.history)
        and result.put_off_until == site.put_off_until
      :prefer(:importance(importance)) => identical(result, Site { ..site, importance })
      :prefer(:own_gap(own_gap)) => identical(result, Site { ..site, own_gap })
      :put_off_until(day) => identical(result, Site { ..site, put_off_until: day })
      else => identical(result, Site { ..site, history: result.history })
    }
  }

  // A visit is entered, and a move costs the site none of its visits.
  claim if succeeds and revision is :log(visit) {
    result.history.visits.has(visit)
      and (if visit.is_move() {
        is_permutation(result.history.visits, site.history.visits + [visit])
      })
  }

  // No entry is lost, but the one that's struck out or a finding that's corrected.
  claim if succeeds {
    every entry in site.history.visits {
      result.history.visits.has(entry) or revision.may_remove(entry)
    }
  }

  claim if succeeds and revision is :strike_out(position, visit) {
    spec before = site.history.visits
    result.history.visits
      == if before.get(position) == visit {
        before[..position] + before[position + 1..]
      } else {
        before
      }
  }

  // There's no other reason to refuse, so a finding can always be logged or struck out.
  claim if fails {
    (revision.address() is some(wanted)
        and sites.any(other => other.id != site.id and other.has_had(wanted)))
      or (revision.puts_back() is some(visit) and site.history.visits.any(it => visit.corrects(it)))
  }

  var revised = copy site
  match revision {
    :log(visit) => revised.history.log(visit)
    :strike_out(position, visit) => revised.history.strike_out(position, visit)
    :put_back(position, visit) => revised.history.put_back(position, visit)
    :swap_back(position, visit, replaced) => {
      revised.history.strike_out(position, visit)
      revised.history.put_back(position - replaced.places_earlier, replaced.finding)
    }
    :describe(details) => revised.describe(details)
    :prefer(preference) => revised.prefer(preference)
    :put_off_until(day) => revised.put_off_until = day
  }

  (before, after) = (site.addresses(), revised.addresses())
  prove every known in after { before.has(known) or revision.address() == known }
  for wanted in after {
    if not before.has(wanted) { moving.check_unclaimed(wanted, site.id, sites) }
  }

  revised
}

// Undo gives a site its earlier value back, and keeps all else that has happened to it since.
pub proof fn undo_takes_back_just_the_preference(
  preference: Preference,
  before: Site,
  now: Site,
  sites: [Site],
) {
  claim if apply(:prefer(before.replaced_by(preference)), now, sites) returns undone {
    match preference {
      :importance(_) => identical(undone, Site { ..now, importance: before.importance })
      :own_gap(_) => identical(undone, Site { ..now, own_gap: before.own_gap })
    }
  }
}

spec fn Revision.may_remove(self, entry: Visit) -> Bool {
  match self {
    :log(visit) => entry.day == visit.day and entry.is_finding() and visit.is_finding()
    :strike_out(_, visit) | :swap_back(_, visit, _) => entry == visit
    :put_back(_, _) | :describe(_) | :prefer(_) | :put_off_until(_) => false
  }
}

spec fn Revision.puts_back(self) -> Visit? {
  match self {
    :put_back(_, visit) => visit
    :swap_back(_, _, replaced) => replaced.finding
    :log(_) | :strike_out(_, _) | :describe(_) | :prefer(_) | :put_off_until(_) => none
  }
}

// The address that it gives the site.
spec fn Revision.address(self) -> Address? {
  if self is :describe(details) { return details.first_address }
  entered = if self is :log(visit) { visit } else { try @puts_back() }
  if entered.outcome is :moved(to) { to } else { none }
}
