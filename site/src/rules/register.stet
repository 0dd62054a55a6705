// What has to hold across the whole book: no two sites share an id or an address, past or present,
// and no site has two findings on a day.
import time
import ./history { Day }
import ./site { Site }

pub spec fn is_sound(sites: [Site]) -> Bool {
  every later in 0..sites.size {
    sites[later].history.has_one_finding_a_day()
      and every earlier in 0..later { are_apart(sites[earlier], sites[later]) }
  }
}

pub spec fn are_apart(one: Site, other: Site) -> Bool {
  one.id != other.id and every key in other.keys() { not one.keys().has(key) }
}

pub type Flaw = shared(one: Text, other: Text) | several_findings(name: Text, day: Day)

pub fn first_flaw(sites: [Site]) -> Flaw? {
  claim (result is none) == is_sound(sites)

  var register = Register {}
  for at, site in sites {
    invariant register.is_of(sites[..at]) and is_sound(sites[..at])

    if site.history.day_with_several_findings() is some(day) {
      return :several_findings(site.name, day)
    }

    if not register.has_room_for(site) {
      rival = sites.first_where(other => clashes(other, site)) else panic("it's in the register")
      return :shared(rival.name, site.name)
    }

    register.enter(site)
  }

  none
}

fn clashes(one: Site, other: Site) -> Bool {
  one.id == other.id or other.keys().any(key => one.keys().has(key))
}

pub fn Flaw.explain(self) -> Text {
  match self {
    :shared(one, other) => "{one} and {other} are the same site, or have had the same address."
    :several_findings(name, day) =>
      "{name} has more than one finding for {time.Date.from_day_number(day)}."
  }
}

pub fn Flaw.remedy(self) -> Literal {
  match self {
    :shared(_, _) => "Remove one, edit its address or strike out its move."
    :several_findings(_, _) => "Strike out all but one."
  }
}

pub data Admission { admitted: List<Site> = [], refused: List<Site> = [] }

// Decides which of some sites may join the book, whether they're new or are being put back.
pub fn admit(arrivals: [Site], sites: [Site]) -> Admission {
  claim is_permutation(result.admitted + result.refused, arrivals)

  // None takes the place or an address of a site that's there, or of another that's let in.
  claim every site in result.admitted { is_apart_from_all(site, sites) }
  claim every i, site in result.admitted { is_apart_from_all(site, result.admitted[..i]) }

  // That's the only reason to refuse one.
  claim every site in result.refused {
    not is_apart_from_all(site, sites) or not is_apart_from_all(site, result.admitted)
  }

  var book = Register {}, joined = Register {}, admission = Admission {}
  for at, site in sites {
    invariant book.is_of(sites[..at])

    book.enter(site)
  }

  for at, site in arrivals {
    invariant joined.is_of(admission.admitted)
    invariant is_permutation(admission.admitted + admission.refused, arrivals[..at])

    if book.has_room_for(site) and joined.has_room_for(site) {
      joined.enter(site)
      admission.admitted.push(site)
    } else {
      admission.refused.push(site)
    }
  }

  admission
}

spec fn is_apart_from_all(site: Site, others: [Site]) -> Bool {
  every other in others { are_apart(other, site) }
}

// The ids and the addresses that are taken. It saves comparing each site with every other.
data Register { ids: Set<Text> = Set(), keys: Set<Text> = Set() }

spec fn Register.is_of(self, sites: [Site]) -> Bool {
  (every site in sites {
    @ids.has(site.id) and every key in site.keys() { @keys.has(key) }
  })
    and (every id in @ids { sites.any(site => site.id == id) })
    and (every key in @keys { sites.any(site => site.keys().has(key)) })
}

fn Register.has_room_for(self, site: Site) -> Bool {
  not @ids.has(site.id) and not site.keys().any(key => @keys.has(key))
}

fn Register.enter(edit self, site: Site) {
  claim every id: Text { @ids.has(id) == ((old @ids).has(id) or id == site.id) }
  claim every key: Text {
    @keys.has(key) == ((old @keys).has(key) or site.keys().has(key))
  }

  @ids.add(site.id)
  for key in site.keys() { @keys.add(key) }
}
