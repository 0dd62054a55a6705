// Checks an address that the keeper gives a site, so that no two sites come to share one.
import ./address { Address }
import ./history { Day }
import ./site { Site }

pub type Refusal = not_an_address | already_there | taken(by: Text)

pub fn unclaimed_address(typed: Str, id: Str, sites: [Site]) -> Address {
  claim if succeeds {
    every other in sites { other.id == id or not other.has_had(result) }
  }

  wanted = address.read(typed) else fail Refusal.not_an_address
  check_unclaimed(wanted, id, sites)
  wanted
}

pub fn check_unclaimed(wanted: Address, id: Str, sites: [Site]) {
  claim succeeds == every other in sites { other.id == id or not other.has_had(wanted) }

  if sites.first_where(other => other.id != id and other.has_had(wanted)) is some(owner) {
    fail Refusal.taken(owner.name)
  }
}

// A site may move back to an old address of its own, or just from http to https.
pub fn destination(typed: Str, site: Site, day: Day, sites: [Site]) -> Address {
  wanted = unclaimed_address(typed, site.id, sites)
  if wanted == site.address_on(day) { fail Refusal.already_there }
  wanted
}

pub fn Refusal.explain(self) -> Text {
  match self {
    :not_an_address => "That isn’t a web address."
    :already_there => "That’s where it already lives."
    :taken(name) => "That address belongs to {name}, which is already in the book."
  }
}
