// Reads a pasted list of sites. Each line has an address, and may have a name before or after it.
import ./address { Address }
import ./site { Site }

pub data Newcomer { address: Address, name: Text }

pub data Intake {
  newcomers: List<Newcomer> = [],
  // These are in the book under this address or an earlier one, or are higher up the list.
  known: List<Address> = [],
  unreadable: List<Text> = [],
}

pub fn read(pasted: Str, sites: [Site]) -> Intake {
  var intake = Intake {}
  var seen = Set.of(sites.flat_map(site => site.keys()))
  for line in pasted.lines() {
    if line.is_blank() { continue }
    found = read_line(line)
    if found.is_empty() { intake.unreadable.push(line.trim()) }
    for newcomer in found {
      key = address.key(newcomer.address)
      if seen.has(key) {
        intake.known.push(newcomer.address)
      } else {
        intake.newcomers.push(newcomer)
      }

      seen.add(key)
    }
  }

  intake
}

fn read_line(line: Str) -> List<Newcomer> {
  words = line.words().list()
  addresses = words.filter_map(word => read_word(word))
  if addresses.size == words.size {
    return addresses.map(found => Newcomer { address: found, name: address.short(found) })
  }

  // A name may have a word such as "Node.js" in it, so a word with a scheme is the better guess.
  position = words.find_where(word => word.contains("://"))
    else words.find_where(word => read_word(word) is not none)
    else return []
  found = read_word(words[position]) else return []
  name = (words[..position] + words[position + 1..]).join(" ")
  [Newcomer { address: found, name: name.strip_suffix(",") else name }]
}

fn read_word(word: Str) -> Address? { address.read(word.strip_suffix(",") else word) }
