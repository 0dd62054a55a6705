import ./histories { site_with }
import ./sample
import ./site { Aim }

fn backup_of(sites: List<Site>) -> Backup { Backup { settings: Settings { evening: 50 }, sites } }

test "a whole book reads back as it was written" {
  backup = backup_of(sample.sites(20_000))
  expect read(write(backup)) == backup
}

test "a file that's damaged, or isn't a backup, is refused" {
  good = write(backup_of([
    site_with("ann", [(1, :same), (2, :moved("https://new.example"))]),
    site_with("bo", []),
  ]))
  expect read(good) succeeds
  bad = each(
    "",
    `{}`,
    good.first_bytes(90),
    good.replace(`"id":"bo"`, `"id":".."`),
    good.replace("https://new", "javascript:new"),
    good.replace(`"day":1`, `"day":3`),
    good.replace("50", "0"),
  )
  expect read(bad) fails Refusal.damaged
  expect read(good.replace(`"bo"`, `"ann"`)) fails Refusal.flawed(:shared("ann", "ann"))
}

test "a backup with several findings on a day is refused, even with a move between them" {
  ann = site_with("ann", [
    (1, :same), (2, :moved("https://new.example")), (3, :failed), (4, :changed),
  ])
  good = write(backup_of([site_with("bo", []), ann]))
  move_shares_a_day = good.replace(`"day":2`, `"day":1`)
  expect read(move_shares_a_day) succeeds

  two = move_shares_a_day.replace(`"day":3`, `"day":1`)
  expect read(each(two, two.replace(`"day":4`, `"day":1`))) fails Refusal.flawed(
    :several_findings("ann", 1)
  )
}

test "a backup in which two sites have had one address is refused, however it's spelled" {
  ann = site_with("ann", [(1, :moved("https://new.example")), (2, :moved("https://ann.example"))])
  expect read(write(backup_of([ann, site_with("bo", [])]))) succeeds

  shared = each("https://ann.example", "http://www.ann.example/", "https://new.example#top")
  bo = each(Site { ..site_with("bo", []), first_address: shared }, site_with("bo", [
    (1, :moved(shared)),
  ]))
  expect read(write(backup_of([site_with("cy", []), ann, bo]))) fails Refusal.flawed(
    :shared("ann", "bo")
  )
}

test "the spreadsheet has a row for each visit, at the address of the day" {
  ann = site_with("ann", [
    (0, :failed), (31, :moved("https://new.example")), (32, :changed), (33, :last_read),
  ])
  expect visits_as_csv([ann]).starts_with("\u{feff}")
  expect visits_as_csv([ann]).replace("\"", "").lines() == [
    "date,site,address,outcome",
    "1970-01-01,ann,https://ann.example,failed",
    "1970-02-01,ann,https://new.example,moved",
    "1970-02-02,ann,https://new.example,changed",
    "1970-02-03,ann,https://new.example,last read",
  ]
}

// The page wrote this when "Last read on" was saved as Same.
test "an old backup opens with its Same entries as they are" {
  old_backup = `{"settings":{"evening":50,"max_gap":45},"sites":[{"id":"ann","name":"ann","first_address":"https://ann.example","added":0,"minutes":3,"note":"","history":{"visits":[{"day":1,"outcome":"same"},{"day":2,"outcome":{"moved":"https://new.example"}}]}}]}`
  expect read(old_backup)
    == backup_of([site_with("ann", [(1, :same), (2, :moved("https://new.example"))])])
}

test "a backup with an unknown aim or importance, or a gap out of range, is refused" {
  ann = Site { ..site_with("ann", []), importance: :minor, own_gap: 14 }
  backup = Backup { settings: Settings { aim: Aim.changes }, sites: [site_with("bo", []), ann] }
  good = write(backup)
  expect read(good) == backup
  (right, wrong) = each(
    (`"changes"`, `"fun"`),
    (`"changes"`, "1"),
    (`"minor"`, `"vital"`),
    (`"minor"`, `"Minor"`),
    (`"own_gap":14`, `"own_gap":6`),
    (`"own_gap":14`, `"own_gap":366`),
    (`"own_gap":14`, `"own_gap":7.5`),
    (`"own_gap":14`, `"own_gap":"soon"`),
  )
  expect read(good.replace(right, wrong)) fails Refusal.damaged
}
