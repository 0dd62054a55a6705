import ./histories { site_with }

fn newcomers(pasted: Str) -> List<Text> {
  read(pasted, []).newcomers.map(found => "{found.name} at {found.address}")
}

fn left_to_mend(line: Str, why: Refusal) -> Intake {
  Intake { unreadable: [Unreadable { line, why }] }
}

test "a name may come before its address, after it or not at all" {
  expect newcomers(
    "moss.example\tMoss & Fern\r\n\nAnn on Node.js, http://ann.example\nwww.bo.example/"
  )
    == [
      "Moss & Fern at https://moss.example",
      "Ann on Node.js at http://ann.example",
      "bo.example at https://www.bo.example/",
    ]
}

test "a line of nothing but addresses is several sites" {
  expect newcomers("a.example, b.example")
    == ["a.example at https://a.example", "b.example at https://b.example"]
}

test "a site isn't added again under another spelling, or under an address that it has left" {
  moved = site_with("old", [(1, :moved("https://new.example"))])
  intake = read("http://old.example/\nnew.example\nbo.example\nwww.bo.example\nno address", [moved])
  expect intake.newcomers.map(found => found.name) == ["bo.example"]
  expect intake.known == ["http://old.example/", "https://new.example", "https://www.bo.example"]
  expect intake.unreadable == [Unreadable { line: "no address", why: :no_clear_address }]
}

test "a line isn't given an address that it didn't mean" {
  expect newcomers("https://moss.example/notes\u{a0}Moss") == ["Moss at https://moss.example/notes"]

  unclear = each(
    "Node.js notes moss.example",
    "https://a.example and https://b.example",
    "Moss (moss.example)",
  )
  expect read(unclear, []) == left_to_mend(unclear, :no_clear_address)
}

test "a line gives the address that it meant or is left to mend, and a clear one is always read" {
  name: Text = each("Moss", "Moss and Fern", "Node.js notes", "Fan of J.R.R. Tolkien")
  scheme: Text = each("", "https://")
  place: Text = each("moss.example", "tilde.example/~moss")
  space: Text = each(" ", "\t", ", ", "\u{a0}", "\u{3000}")
  (opening, closing) = each(("", ""), ("(", ")"), ("'", "'"), ("<", ">"), ("[", "]"))
  written = "{opening}{scheme}{place}{closing}"
  line = each("{name}{space}{written}", "{written}{space}{name}")

  intake = read(line, [])
  is_clear = opening.is_empty() and (not scheme.is_empty() or not name.has('.'))
  expect intake
    == if is_clear {
      Intake { newcomers: [Newcomer { address: "https://{place}", name }] }
    } else {
      left_to_mend(line, :no_clear_address)
    }
}

test "a name with a dot, a bullet, a number or a dash doesn't mislead" {
  (line, name) = each(
    ("Node.js https://moss.example", "Node.js"),
    ("https://moss.example Node.js", "Node.js"),
    ("- https://moss.example", "moss.example"),
    ("• moss.example", "moss.example"),
    ("1. moss.example", "moss.example"),
    ("12) Moss and Fern https://moss.example", "Moss and Fern"),
    ("* Moss and Fern - https://moss.example", "Moss and Fern"),
    ("https://moss.example - Moss and Fern", "Moss and Fern"),
    ("100 Rabbits https://moss.example", "100 Rabbits"),
  )
  expect newcomers(line) == ["{name} at https://moss.example"]
}

test "a comma that's followed by a space, or written as %2C, is no trouble" {
  expect newcomers("https://moss.example/, Moss and Fern")
    == ["Moss and Fern at https://moss.example/"]
  expect newcomers("https://moss.example/map/1%2C2")
    == ["moss.example/map/1%2C2 at https://moss.example/map/1%2C2"]
  expect newcomers("https://a.example https://b.example")
    == ["a.example at https://a.example", "b.example at https://b.example"]
}

const bullets: List<Text> = ["", "- ", "* ", "•\t", "1. ", "  207) "]

// Each begins like a bullet, or looks like an address, but is a name.
const odd_names: List<Text> = [
  "Node.js", "a.example b.example", "100 Rabbits", "1.5 Cats", "-ish", "Moss - Fern", "(1) Moss",
  "Moss,Fern", "ftp://a.example",
]

test "a line that's written from a bullet, a name and an address reads back as just that site" {
  (bullet, name, between) = (each(bullets), each(odd_names), each(" ", " - ", ", ", "\t-\t"))
  written: Text = each("https://moss.example/a%2Cb", "HTTP://moss.example")
  line = each("{bullet}{name}{between}{written}", "{bullet}{written}{between}{name}")
  expect newcomers(line) == ["{name} at {written.replace("HTTP", "http")}"]
}

test "a bullet makes no difference to any line" {
  line = each("moss.example", "Moss - moss.example", "a.example, b.example", "no address", "")
  expect read("{each(bullets)}{line}", []).newcomers == read(line, []).newcomers
}

test "wherever a comma is inside an address, the whole line is left as it was typed" {
  place: Text = each("https://moss.example/map?at=12", "moss.example/map")
  at = each(place.size - 8..place.size)
  written = "{place[..at]},{place[at..]}{each("", ",")}"
  line = each(written, "1. {written} Moss", "Moss {written}", "{written} {written}")
  expect read(line, []) == left_to_mend(line, :comma_in_address)
}

test "a lone http:// or https:// outranks a bare address, and only a known bullet is dropped" {
  expect newcomers("a.example https://b.example") == ["a.example at https://b.example"]
  expect newcomers("Node.js moss.example")
    == ["node.js at https://node.js", "moss.example at https://moss.example"]
  expect newcomers("1984. Notes https://moss.example") == ["Notes at https://moss.example"]
  expect newcomers("a) https://moss.example") == ["a) at https://moss.example"]
}

test "a comma is only blamed if it's in a word that would have been taken for an address" {
  (line, why) = each(
    ("(https://moss.example/1,2) Node.js", Refusal.comma_in_address),
    ("ftp://a.example b.example/1,2", :comma_in_address),
    ("ftp://a.example and b.example/1,2", :no_clear_address),
    ("https://a.example/1,2 and https://b.example", :no_clear_address),
    ("-", :no_clear_address),
  )
  expect read(" {line} ", []) == left_to_mend(line, why)
}
