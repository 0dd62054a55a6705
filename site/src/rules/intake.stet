// Reads a pasted list of sites. Each line has an address, and may have a name before or after it.
import unicode
import ./address { Address }
import ./history { Day, Visit }
import ./site { Minutes, Site }

pub data Newcomer { address: Address, name: Text }

// Knowing when a site was last read makes the first visit to it count as evidence.
pub fn Newcomer.as_site(self, id: Text, today: Day, minutes: Minutes, last_read: Day?) -> Site {
  claim result.history.last_look() == last_read

  // Adding a site logs nothing that the keeper would have had to visit it for.
  claim every entry in result.history.visits {
    entry.outcome is not (:changed | :same | :moved(_) | :failed)
  }

  var site = Site { id, name: @name, first_address: @address, added: today, minutes }
  if last_read is some(day) { site.history.log(Visit { day, outcome: :last_read }) }
  site
}

// A comma may be part of the address, or may end it as in a CSV file. Only the keeper knows.
pub type Refusal = comma_in_address | no_clear_address

pub data Unreadable { line: Text, why: Refusal }

pub data Intake {
  newcomers: List<Newcomer> = [],
  // These are in the book under this address or an earlier one, or are higher up the list.
  known: List<Address> = [],
  unreadable: List<Unreadable> = [],
}

pub fn read(pasted: Str, sites: [Site]) -> Intake {
  var intake = Intake {}
  var seen = Set.of(sites.flat_map(site => site.keys()))
  for line in pasted.lines() {
    if line.is_blank() { continue }
    found = read_line(line) catch why {
      intake.unreadable.push(Unreadable { line: line.trim(), why })
      continue
    }

    for newcomer in found {
      key = address.key(newcomer.address)
      if seen.has(key) {
        intake.known.push(newcomer.address)
      } else {
        intake.newcomers.push(newcomer)
      }

      seen.add(key)
    }
  }

  intake
}

fn read_line(line: Str) -> List<Newcomer> {
  words = words_of(line)
  positions = positions_of_addresses(words)
  if positions.any(position => without_last_comma(words[position]).has(',')) {
    fail Refusal.comma_in_address
  }

  addresses = positions.filter_map(position => read_word(words[position]))
  if addresses.size < positions.size { fail Refusal.no_clear_address }
  name: Text = if positions is [position] { name_around(position, words) } else { "" }
  addresses.map(found => Newcomer {
    address: found,
    name: if name.is_empty() { address.short(found) } else { name },
  })
}

fn words_of(line: Str) -> List<Str> {
  var words = unicode.words(line)
  if words.first() is some(first) and is_bullet(first) { _ = words.remove(0) }
  words
}

fn is_bullet(word: Str) -> Bool {
  if word is ("-" | "*" | "•") { return true }
  number = word.strip_suffix(".") else word.strip_suffix(")") else return false
  not number.is_empty() and number.bytes.all(c => c.is_digit())
}

// What a word has before "://". A name may have a word such as "Node.js" in it, so these go from
// the best sign of an address to the worst. A word such as "(https://moss.example)" is `other`: it
// can't be read, but no word of the name is taken in its place.
type Scheme = web | other | missing

fn scheme_of(word: Str) -> Scheme {
  (before, some(_)) = word.cut_text("://") else return :missing
  if before.lower_ascii() is ("http" | "https") { :web } else { :other }
}

// A line of nothing but addresses is several sites, unless just one has http:// or https://.
// Otherwise the address is the likeliest word, and if two are as likely, the keeper has to say.
fn positions_of_addresses(words: [Str]) -> List<Int> {
  schemes = words.map(word => scheme_of(word))
  best = schemes.min_by(scheme => Int(scheme)) else fail Refusal.no_clear_address
  positions = List.filled_by(words.size, i => i)
  if schemes.count(scheme => scheme is :web) != 1 and words.all(word => may_be_address(word)) {
    return positions
  }

  likeliest = positions.filter(i => match best {
    :web | :other => schemes[i] == best
    :missing => may_be_address(words[i])
  })

  if likeliest.size != 1 { fail Refusal.no_clear_address }
  likeliest
}

// The other words, less a dash that parts them from the address.
fn name_around(position: Int, words: [Str]) -> Text {
  from = if position > 0 and words[position - 1] == "-" { position - 1 } else { position }
  to = if words.get(position + 1) == "-" { position + 2 } else { position + 1 }
  without_last_comma((words[..from] + words[to..]).join(" "))
}

// One that can't be read counts too, or a word of the name could be taken in its place.
fn may_be_address(word: Str) -> Bool {
  read_word(word) is not none or word.cut_last('.').1?.bytes.first() is some('a'..='z' | 'A'..='Z')
}

fn read_word(word: Str) -> Address? { address.read(without_last_comma(word)) }

fn without_last_comma(text: Str) -> Str { text.strip_suffix(",") else text }
