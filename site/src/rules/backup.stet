// The files that the keeper can take away.
import csv
import json { Json }
import time
import ./site { Settings, Site }

pub data Backup { settings: Settings, sites: List<Site> }
pub Backup is Json

pub fn write(backup: Backup) -> Text { json.encode(backup) }

// A file that's damaged anywhere is refused whole, since restoring it replaces the book.
pub fn read(text: Str) -> Backup? {
  backup = try json.try_decode<Backup>(text)
  ids = Set.of(backup.sites.map(site => site.id))
  if ids.size < backup.sites.size or not ids.all(id => is_usable_id(id)) { return none }
  backup
}

// An id goes in the address of a site's page.
fn is_usable_id(id: Str) -> Bool {
  not id.is_empty() and id.bytes.all(c => c is 'a'..='z' | '0'..='9' | '-')
}

// Every visit, for a spreadsheet. Each row has the address that the site had after that visit.
pub fn visits_as_csv(sites: [Site]) -> Text {
  var writer = csv.Writer.for_people(',')
  writer.write_row(["date", "site", "address", "outcome"])
  for site in sites {
    var address = site.first_address
    for visit in site.history.visits {
      if visit.outcome is :moved(to) { address = to }
      writer.write_row([
        "{time.Date.from_day_number(visit.day)}",
        site.name,
        address,
        visit.outcome.word(),
      ])
    }
  }

  // Excel needs this mark to read the file as UTF-8.
  "\u{feff}{writer.take_text()}"
}
