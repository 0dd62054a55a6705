import ./histories { site_with }

test "a site that has moved twice is at its latest address, and remembers the others" {
  moss = site_with("moss", [(9, :moved("https://c.example")), (4, :moved("https://b.example"))])
  expect moss.address() == "https://c.example"
  expect moss.addresses() == ["https://moss.example", "https://b.example", "https://c.example"]
  expect moss.has_had("http://www.b.example/") and not moss.has_had("https://b.example/~ann")
}

test "an own gap is 7 to 365 whole days, or blank" {
  expect read_own_gap(each("", "  ")) is none
  expect read_own_gap("7") == 7 and read_own_gap(" 365 ") == 365
  expect read_own_gap(
    each("6", "366", "7.5", "0", "-7", "1e2", "7 days", "9".repeat(30))
  ) fails BadGap {}
}
