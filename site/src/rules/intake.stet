// Reads a pasted list of sites. Each line has an address, and may have a name before or after it.
import unicode
import ./address { Address }
import ./history { Day, Visit }
import ./site { Minutes, Site }

pub data Newcomer { address: Address, name: Text }

// Knowing when a site was last read makes the first visit to it count as evidence.
pub fn Newcomer.as_site(self, id: Text, today: Day, minutes: Minutes, last_read: Day?) -> Site {
  claim result.history.last_look() == last_read

  // Adding a site logs nothing that the keeper would have had to visit it for.
  claim every entry in result.history.visits {
    entry.outcome is not (:changed | :same | :moved(_) | :failed)
  }

  var site = Site { id, name: @name, first_address: @address, added: today, minutes }
  if last_read is some(day) { site.history.log(Visit { day, outcome: :last_read }) }
  site
}

pub data Intake {
  newcomers: List<Newcomer> = [],
  // These are in the book under this address or an earlier one, or are higher up the list.
  known: List<Address> = [],
  unreadable: List<Text> = [],
}

pub fn read(pasted: Str, sites: [Site]) -> Intake {
  var intake = Intake {}
  var seen = Set.of(sites.flat_map(site => site.keys()))
  for line in pasted.lines() {
    if line.is_blank() { continue }
    found = read_line(line)
    if found.is_empty() { intake.unreadable.push(line.trim()) }
    for newcomer in found {
      key = address.key(newcomer.address)
      if seen.has(key) {
        intake.known.push(newcomer.address)
      } else {
        intake.newcomers.push(newcomer)
      }

      seen.add(key)
    }
  }

  intake
}

fn read_line(line: Str) -> List<Newcomer> {
  words = unicode.words(line)
  addresses = words.filter_map(word => read_word(word))
  if addresses.size == words.size {
    return addresses.map(found => Newcomer { address: found, name: address.short(found) })
  }

  position = position_of_address(words) else return []
  found = read_word(words[position]) else return []
  name = (words[..position] + words[position + 1..]).join(" ")
  [Newcomer { address: found, name: name.strip_suffix(",") else name }]
}

// A name may have a word such as "Node.js" in it, so a word with a scheme is the better guess. If
// two words are as likely, it's for the keeper to say.
fn position_of_address(words: [Str]) -> Int? {
  has_scheme = words.any(word => word.contains("://"))
  is_likely =
    words.map(word => if has_scheme { word.contains("://") } else { may_be_address(word) })
  if is_likely.count(it => it) == 1 { is_likely.find(true) } else { none }
}

// One that can't be read counts too, or a word of the name could be taken in its place.
fn may_be_address(word: Str) -> Bool {
  read_word(word) is not none or word.cut_last('.').1?.bytes.first() is some('a'..='z' | 'A'..='Z')
}

fn read_word(word: Str) -> Address? { address.read(word.strip_suffix(",") else word) }
