// A made-up book to try the page on. Its visits come from an imaginary keeper who has followed the
// page's own rounds for five months, so it looks as a real book would.
import random
import ./history { Day, Outcome, Visit }
import ./round
import ./site { Importance, MaxGap, Settings, Site }
import ./standing

const id_prefix = "sample-"
const days_kept = 150

const titles: List<Text> = [
  "Moss and Fern", "The Slow Kiln", "Ada Mends Radios", "Tide Table Diary", "Owl Pellet Press",
  "Pocket Observatory", "Nine Bean Rows", "Letterpress Lena", "The Damp Almanac", "Bus Stop Atlas",
  "Marginalia Club", "Hedgerow Notes", "Tiny Synth Shed", "Ferry Spotter", "Crumb and Crust",
  "Paper Automata", "Lichen Weekly", "Dial Tone Museum", "Omar Draws Bridges", "The Lost Consonant",
  "Night Train Log", "Knots by Noor", "Fossil Friday", "Allotment Fourteen", "Pixel Quilts",
  "Weather in Wick", "Second Hand Maps", "The Tuesday Zine", "Juniper Type", "Clockwork Otter",
  "Field Recordings", "Yuki Binds Books", "Canal Lock Index", "Small Hours Soup", "Moth Trap",
  "The Reluctant Cellist", "Stamp Hinge", "Bothy Nights", "Gopher Hole Gazette", "Kite Repair",
  "Ines Walks Home", "Sundial Register", "Plain Text Pantry", "Lighthouse Keeping", "Odd Socks",
  "Tram Ticket Archive", "Bees on the Roof", "Forth for Fun", "Rain Gauge", "The Long Footnote",
  "Seed Swap", "Theo Whittles", "Postcard Exchange", "Dry Stone Journal", "Ham and Static",
  "Village Fonts", "Puzzle Drawer", "Salt Marsh Birds", "Typewriter Ward", "Last Page of the Web",
]

const people: List<Text> = [
  "Asha", "Bram", "Cleo", "Dev", "Edie", "Finn", "Greta", "Hugo", "Imre", "June",
]

const pastimes: List<Text> = [
  "Sketchbook", "Field Notes", "Reading Log", "Workbench", "Recipe Box", "Tape Shelf",
  "Link Garden", "Cycling Diary", "Darkroom", "Commonplace Book",
]

const names = titles + people.flat_map(person => pastimes.map(pastime => "{person}’s {pastime}"))

// What really happens at a site, which the keeper only glimpses. Times are in days before today.
data Truth { updates_a_day: F64, down_for: Int = 0, moved_ago: Int = 0 }

pub fn is_sample(site: Site) -> Bool { site.id.starts_with(id_prefix) }

pub fn sites(today: Day) -> List<Site> {
  var rng = random.new(11)
  var book = List<Site>(), truths = Map<Text, Truth>()
  for i, name in names {
    site = Site {
      id: "{id_prefix}{i}",
      name,
      first_address: "https://{slug(name)}.example",
      added: today - days_kept,
      minutes: 2 + rng.below(5),
      importance: importance_at(i),
      own_gap: own_gap_at(i),
    }

    truths[site.id] = invent_truth(i, edit rng)
    book.push(site)
  }

  for ago in reverse 1..=days_kept {
    is_on_holiday = 38 <= ago < 50
    if is_on_holiday or ago == 2 or rng.chance(0.15) { continue }
    walk_round(edit book, truths, today - ago, ago, edit rng)
  }

  leave_loose_ends(edit book, today)
  book
}

// The imaginary keeper is too diligent to show everything, so he's given a few lapses.
fn leave_loose_ends(edit book: List<Site>, today: Day) {
  book[5].history = book[5].history.through(today - 50)
  book[9].history = book[9].history.through(today - 46)
  for ago in [4, 1] {
    book[34].history.log(Visit { day: today - ago, outcome: :failed })
  }

  book[0].note = "New posts turn up under /notes first."
}

table importance_at(position: Int) -> Importance {
  0 or 2 or 5 or 11 or 22 or 31 or 46 or 57 => :favorite
  9 or 44 or 140..=159                      => :minor
  else                                      => :ordinary
}

table own_gap_at(position: Int) -> MaxGap? {
  0 or 2    => 7
  11 or 31  => 14
  150..=159 => 120
  else      => none
}

fn slug(name: Str) -> Text { name.lower_ascii().replace("’", "").replace(" ", "-") }

// Most personal sites are slow, so the days between updates run from 4 to 400 on a log scale.
fn invent_truth(position: Int, edit rng: random.Rng) -> Truth {
  updates_a_day = 0.25 / 100.0.pow(rng.float())
  match position {
    0 => Truth { updates_a_day: 0.15, moved_ago: 70 }
    17 => Truth { updates_a_day, down_for: 95 }
    13 => Truth { updates_a_day: 0.2, down_for: 15 }
    34 => Truth { updates_a_day: 0.3, down_for: 9 }
    else => Truth { updates_a_day }
  }
}

fn walk_round(
  edit book: List<Site>,
  truths: Map<Text, Truth>,
  day: Day,
  ago: Int,
  edit rng: random.Rng,
) {
  settings = Settings {}
  stops = round.plan(
    book.map(site => standing.at_start_of(day, site, settings.max_gap)),
    settings.evening,
    settings.aim,
  )
  for edit site in book {
    stop = stops.first_where(one => one.id == site.id) else continue
    truth = truths.get(site.id) else panic("every site has its truth")
    outcome = truth.found_at(site, stop.gap, ago, edit rng)
    site.history.log(Visit { day, outcome })
  }
}

fn Truth.found_at(self, site: Site, gap: Int, ago: Int, edit rng: random.Rng) -> Outcome {
  if ago <= @down_for or rng.chance(0.03) { return :failed }
  if ago <= @moved_ago and site.history.moves().is_empty() {
    return :moved("https://tilde.example/~{slug(site.name)}")
  }

  if rng.chance(1.0 - (-@updates_a_day * F64(gap)).exp()) { :changed } else { :same }
}
