// The files that the keeper can take away.
import csv
import json { Json }
import time
import ./register { Flaw }
import ./site { Settings, Site }

pub data Backup { settings: Settings, sites: List<Site> }
pub Backup is Json

pub fn write(backup: Backup) -> Text { json.encode(backup) }

pub type Refusal = damaged | flawed(Flaw)

// A file that's damaged anywhere is refused whole, since restoring it replaces the book.
pub fn read(text: Str) -> Backup {
  claim if succeeds { register.is_sound(result.sites) }

  // It's restored just as the file has it, and a sound book is never refused.
  claim if succeeds { json.try_decode<Backup>(text) == result }
  claim if json.try_decode<Backup>(text) is some(backup) {
    succeeds
      == (register.is_sound(backup.sites) and backup.sites.all(site => is_usable_id(site.id)))
  }

  backup = json.try_decode<Backup>(text) else fail Refusal.damaged
  if not backup.sites.all(site => is_usable_id(site.id)) { fail Refusal.damaged }
  if register.first_flaw(backup.sites) is some(flaw) { fail Refusal.flawed(flaw) }
  backup
}

pub fn Refusal.explain(self) -> Text {
  match self {
    :damaged => "That file isn’t a backup of this book, or it’s damaged."
    :flawed(flaw) => "That backup can’t be restored. {flaw.explain()}"
  }
}

// An id goes in the address of a site's page.
fn is_usable_id(id: Str) -> Bool {
  not id.is_empty() and id.bytes.all(c => c is 'a'..='z' | '0'..='9' | '-')
}

// Every visit, for a spreadsheet. Each row has the address that the site had after that visit.
pub fn visits_as_csv(sites: [Site]) -> Text {
  var writer = csv.Writer.for_people(',')
  writer.write_row(["date", "site", "address", "outcome"])
  for site in sites {
    var address = site.first_address
    for visit in site.history.visits {
      if visit.outcome is :moved(to) { address = to }
      writer.write_row([
        "{time.Date.from_day_number(visit.day)}",
        site.name,
        address,
        visit.outcome.word(),
      ])
    }
  }

  // Excel needs this mark to read the file as UTF-8.
  "\u{feff}{writer.take_text()}"
}
