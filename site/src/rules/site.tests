import ./histories { site_with }

test "a site that has moved twice is at its latest address, and remembers the others" {
  moss = site_with("moss", [(9, :moved("https://c.example")), (4, :moved("https://b.example"))])
  expect moss.address() == "https://c.example"
  expect moss.addresses() == ["https://moss.example", "https://b.example", "https://c.example"]
  expect moss.has_had("http://www.b.example/") and not moss.has_had("https://b.example/~ann")
}
