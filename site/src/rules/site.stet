// A site in the book, and the keeper's own settings.
import json { Json }
import ./address { Address }
import ./history { Day, History, Visit }

pub type Minutes = Int where 1 <= it <= 60, "A visit can take from 1 to 60 minutes."
pub type Evening = Int where 5 <= it <= 180, "An evening can have from 5 to 180 minutes."

// It's at least a week, so that waiting for a retry never leaves a site untried for longer.
pub type MaxGap = Int where 7 <= it <= 365, "The maximum gap can be from 7 to 365 days."

pub data BadGap {}

// Reads a site's own gap as the keeper typed it. It's none if he left it blank.
pub fn read_own_gap(typed: Str) -> MaxGap? {
  if typed.is_blank() { return none }
  days = typed.trim().to_int() else fail BadGap {}
  gap = MaxGap.of(days) else fail BadGap {}
  gap
}

pub fn BadGap.explain(self) -> Literal {
  "A site’s own gap can be from 7 to 365 whole days, or blank for the book’s."
}

// What the round is for, which decides how it scores a site.
pub table Aim | label: Str {
  freshness   | "Keep the index fresh"
  changes     | "Find changes"
}

pub data Settings { evening: Evening = 30, max_gap: MaxGap = 45, aim: Aim = :freshness }
pub Settings is Json

// The weights are 3, 1 and ⅓. They're counted in thirds, so that equal products tie exactly.
pub table Importance | label: Str | weight: Int {
  favorite           | "Favorite" | 9
  ordinary           | "Ordinary" | 3
  minor              | "Minor"    | 1
}

// A site is known by its id and not by its address, so it's still the same site after a move.
pub data Site {
  key id: Text,
  name: Text,
  first_address: Address,
  added: Day,
  minutes: Minutes = 3,
  note: Text = "",
  history: History = History(),
  importance: Importance = :ordinary,
  // With none, the site follows the book's maximum gap.
  own_gap: MaxGap? = none,
  // Once this day has come, it means no more than none does.
  put_off_until: Day? = none,
}

pub Site is Json

pub fn Site.is_put_off_on(self, day: Day) -> Bool {
  @put_off_until is some(chosen) and day < chosen
}

// The maximum gap that applies to it.
pub fn Site.max_gap(self, book_gap: MaxGap) -> MaxGap {
  claim result == if @own_gap is some(days) { days } else { book_gap }

  @own_gap else book_gap
}

// What the keeper can edit.
pub data Details {
  name: Text,
  first_address: Address,
  minutes: Minutes,
  note: Text,
  importance: Importance,
  own_gap: MaxGap?,
}

pub fn Site.details(self) -> Details {
  Details {
    name: @name,
    first_address: @first_address,
    minutes: @minutes,
    note: @note,
    importance: @importance,
    own_gap: @own_gap,
  }
}

// Another tab may have edited the site since the form was opened, so a field that the keeper left
// alone takes the value that it has now.
pub fn Details.merged(self, opened: Details, now: Details) -> Details {
  Details {
    name: if @name == opened.name { now.name } else { @name },
    first_address: if @first_address == opened.first_address {
      now.first_address
    } else {
      @first_address
    },
    minutes: if @minutes == opened.minutes { now.minutes } else { @minutes },
    note: if @note == opened.note { now.note } else { @note },
    importance: if @importance == opened.importance { now.importance } else { @importance },
    own_gap: if @own_gap == opened.own_gap { now.own_gap } else { @own_gap },
  }
}

pub fn Site.describe(edit self, details: Details) {
  // It's still the same site, with the same history.
  claim @id == old @id and @added == old @added and identical(@history, old @history)
  claim @put_off_until == old @put_off_until
  claim Details {
    name: @name,
    first_address: @first_address,
    minutes: @minutes,
    note: @note,
    importance: @importance,
    own_gap: @own_gap,
  } == details

  Details { name, first_address, minutes, note, importance, own_gap } = details
  self = Site { ..self, name, first_address, minutes, note, importance, own_gap }
}

// One of the two things that can be set for many sites at once.
pub type Preference = importance(Importance) | own_gap(MaxGap?)

pub fn Site.prefer(edit self, preference: Preference) {
  match preference {
    :importance(importance) => @importance = importance
    :own_gap(days) => @own_gap = days
  }
}

// The value that `preference` would replace, which is what Undo has to set.
pub fn Site.replaced_by(self, preference: Preference) -> Preference {
  match preference {
    :importance(_) => :importance(@importance)
    :own_gap(_) => :own_gap(@own_gap)
  }
}

// Every address that the site has had, oldest first.
pub fn Site.addresses(self) -> List<Address> {
  claim result.first() == @first_address
  claim every visit in @history.visits {
    if visit.outcome is :moved(to) { result.has(to) }
  }

  claim every known in result {
    known == @first_address or @history.visits.any(visit => visit.outcome == :moved(known))
  }

  [@first_address] + @history.moves()
}

pub fn Site.address(self) -> Address {
  claim is_where_moves_lead(result, @first_address, @history.visits)

  @address_after(@history)
}

pub fn Site.address_on(self, day: Day) -> Address {
  claim is_where_moves_lead(result, @first_address, @history.through(day).visits)

  @address_after(@history.through(day))
}

fn Site.address_after(self, past: History) -> Address {
  claim is_where_moves_lead(result, @first_address, past.visits)

  past.moves().last() else @first_address
}

// A site is where its latest move took it, or at its first address if it has never moved.
spec fn is_where_moves_lead(here: Address, first_address: Address, visits: [Visit]) -> Bool {
  if visits.last_where(visit => visit.is_move()) is some(latest) {
    latest.outcome == :moved(here)
  } else {
    here == first_address
  }
}

// What its addresses are compared by.
pub fn Site.keys(self) -> List<Text> {
  claim every known in @addresses() { result.has(address.key(known)) }
  claim every key in result { @addresses().any(known => address.key(known) == key) }

  @addresses().map(known => address.key(known))
}

pub fn Site.has_had(self, wanted: Str) -> Bool {
  claim result == @addresses().any(known => address.key(known) == address.key(wanted))

  @keys().has(address.key(wanted))
}

// It's as if the keeper had also logged any number of moves and failures for `other`.
pub spec fn Site.has_only_moves_and_failures_more_than(self, other: Site) -> Bool {
  @added == other.added
    and @history.differs_only_in_moves_and_failures(other.history)
    and other.history.visits.all(visit => @history.visits.has(visit))
}

pub spec fn Site.differs_only_in_settings(self, other: Site) -> Bool {
  identical(self, Site { ..other, importance: @importance, own_gap: @own_gap })
}

// A visit may be logged for a day before the site was added.
pub fn Site.first_day(self) -> Day {
  claim result <= @added and @history.visits.all(visit => result <= visit.day)
  claim result == @added or @history.visits.any(visit => result == visit.day)

  min(@added, @history.visits.first()?.day else @added)
}
