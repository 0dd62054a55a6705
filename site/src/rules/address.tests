test "an address may be typed without its scheme" {
  expect read("  moss.example/notes ") == "https://moss.example/notes"
  expect read("HTTP://Moss.Example/~Ann") == "http://moss.example/~Ann"
  expect read("moss.example:8080") == "https://moss.example:8080"
}

test "what isn't a web address is refused" {
  typed = each(
    "",
    "moss",
    "two words.example",
    "ann@moss.example",
    "mailto:ann@moss.example",
    "javascript:alert(1)",
    "javascript://moss.example/%0Aalert(1)",
    "ftp://moss.example",
  )
  expect read(typed) is none
}

test "spellings of one site share a key, and neighbors on a host don't" {
  expect key(each("http://www.moss.example/", "https://moss.example/#top")) == "moss.example"
  expect key("https://tilde.example/~ann") != key("https://tilde.example/~bo")
}

test "a host's capitals and its usual port make no difference, but a path's and another port do" {
  expect key(
    each("https://WWW.Moss.example", "https://moss.example:443/", "http://moss.example:80")
  ) == "moss.example"
  expect key("https://Moss.example:80/~Ann?Page=2") == "moss.example:80/~Ann?Page=2"
  expect key("https://moss.example?Page=2") == "moss.example?Page=2"
}
