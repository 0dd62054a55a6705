import ./histories { site_with }
import ./sample

fn backup_of(sites: List<Site>) -> Backup { Backup { settings: Settings { evening: 50 }, sites } }

test "a whole book reads back as it was written" {
  backup = backup_of(sample.sites(20_000))
  expect read(write(backup)) == backup
}

test "a file that's damaged, or isn't a backup, is refused" {
  good = write(backup_of([
    site_with("ann", [(1, :same), (2, :moved("https://new.example"))]),
    site_with("bo", []),
  ]))
  expect read(good) is not none
  bad = each(
    "",
    `{}`,
    good.first_bytes(90),
    good.replace(`"bo"`, `"ann"`),
    good.replace(`"id":"bo"`, `"id":".."`),
    good.replace("https://new", "javascript:new"),
    good.replace(`"day":1`, `"day":3`),
    good.replace("50", "0"),
  )
  expect read(bad) is none
}

test "the spreadsheet has a row for each visit, at the address of the day" {
  ann = site_with("ann", [(0, :failed), (31, :moved("https://new.example")), (32, :changed)])
  expect visits_as_csv([ann]).starts_with("\u{feff}")
  expect visits_as_csv([ann]).replace("\"", "").lines() == [
    "date,site,address,outcome",
    "1970-01-01,ann,https://ann.example,failed",
    "1970-02-01,ann,https://new.example,moved",
    "1970-02-02,ann,https://new.example,changed",
  ]
}
