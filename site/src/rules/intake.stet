// Reads a pasted list of sites. Each line has an address, and may have a name before or after it.
import unicode
import ./address { Address }
import ./history { Day, Visit }
import ./site { Minutes, Site }

pub data Newcomer { address: Address, name: Text }

// Knowing when a site was last read makes the first visit to it count as evidence.
pub fn Newcomer.as_site(self, id: Text, today: Day, minutes: Minutes, last_read: Day?) -> Site {
  claim result.history.last_look() == last_read

  // Adding a site logs nothing that the keeper would have had to visit it for.
  claim every entry in result.history.visits {
    entry.outcome is not (:changed | :same | :moved(_) | :failed)
  }

  var site = Site { id, name: @name, first_address: @address, added: today, minutes }
  if last_read is some(day) { site.history.log(Visit { day, outcome: :last_read }) }
  site
}

pub data Intake {
  newcomers: List<Newcomer> = [],
  // These are in the book under this address or an earlier one, or are higher up the list.
  known: List<Address> = [],
  unreadable: List<Text> = [],
}

pub fn read(pasted: Str, sites: [Site]) -> Intake {
  var intake = Intake {}
  var seen = Set.of(sites.flat_map(site => site.keys()))
  for line in pasted.lines() {
    if line.is_blank() { continue }
    found = read_line(line)
    if found.is_empty() { intake.unreadable.push(line.trim()) }
    for newcomer in found {
      key = address.key(newcomer.address)
      if seen.has(key) {
        intake.known.push(newcomer.address)
      } else {
        intake.newcomers.push(newcomer)
      }

      seen.add(key)
    }
  }

  intake
}

fn read_line(line: Str) -> List<Newcomer> {
  if has_comma_in_address(line) { return [] }
  words = words_of(line)
  positions = positions_of_addresses(words)
  addresses = positions.filter_map(position => read_word(words[position]))
  if addresses.size < positions.size { return [] }
  name: Text = if positions is [position] { name_around(position, words) } else { "" }
  addresses.map(found => Newcomer {
    address: found,
    name: if name.is_empty() { address.short(found) } else { name },
  })
}

// Such a comma may be part of the address, or may end it as in a CSV file. Only the keeper knows.
pub fn has_comma_in_address(line: Str) -> Bool {
  words = words_of(line)
  positions_of_addresses(words).any(position => without_last_comma(words[position]).has(','))
}

fn words_of(line: Str) -> List<Str> {
  var words = unicode.words(line)
  if words.first() is some(first) and is_bullet(first) { _ = words.remove(0) }
  words
}

fn is_bullet(word: Str) -> Bool {
  if word is ("-" | "*" | "•") { return true }
  number = word.strip_suffix(".") else word.strip_suffix(")") else return false
  not number.is_empty() and number.bytes.all(c => c.is_digit())
}

// A name may have a word such as "Node.js" in it, so a word with a scheme is the better guess. If
// two words are as likely, it's for the keeper to say, unless the line has nothing else.
fn positions_of_addresses(words: [Str]) -> List<Int> {
  with_scheme = positions_where(words, word => begins_with_scheme(word))
  if with_scheme.size == 1 { return with_scheme }
  if words.all(word => may_be_address(word)) { return positions_where(words, _ => true) }

  // One such as "(https://moss.example)" can't be read, but no other word is taken in its place.
  has_scheme = words.any(word => word.contains("://"))
  likely = positions_where(words, word => if has_scheme {
    word.contains("://")
  } else {
    may_be_address(word)
  })

  if likely.size == 1 { likely } else { [] }
}

fn begins_with_scheme(word: Str) -> Bool {
  lower = word.lower_ascii()
  lower.starts_with("http://") or lower.starts_with("https://")
}

fn positions_where(words: [Str], is_wanted: fn(Str) -> Bool) -> List<Int> {
  List.filled_by(words.size, i => i).filter(i => is_wanted(words[i]))
}

// The other words, less a dash that parts them from the address.
fn name_around(position: Int, words: [Str]) -> Text {
  from = if position > 0 and words[position - 1] == "-" { position - 1 } else { position }
  to = if words.get(position + 1) == "-" { position + 2 } else { position + 1 }
  without_last_comma((words[..from] + words[to..]).join(" "))
}

// One that can't be read counts too, or a word of the name could be taken in its place.
fn may_be_address(word: Str) -> Bool {
  read_word(word) is not none or word.cut_last('.').1?.bytes.first() is some('a'..='z' | 'A'..='Z')
}

fn read_word(word: Str) -> Address? { address.read(without_last_comma(word)) }

fn without_last_comma(text: Str) -> Str { text.strip_suffix(",") else text }
