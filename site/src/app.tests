import test_tabs { css, open_tab }
import ./books {
  at_mark, backup_of, march_1, neighbors, open_book, pressed, round_names, site_named,
}
import ./rules/history { Outcome }
import ./rules/site { Site }
import ./steps { add_sites, restore_backup }

with test_tabs

test "README.md's first round goes as it says" {
  tab = open_tab("/")
  add_sites(tab, "https://moss.example Moss and Fern\nann.example Ann\ntilde.example/~bo Bo")
  expect round_names(tab) == ["Ann", "Bo", "Moss and Fern"] and at_mark(tab) == ["Ann"]
  expect tab.texts(css(".progress")) == ["3 visits to go, about 9 minutes"]
  expect tab.texts(css(".why")) == List.filled(3, "Never seen · worth 30.0 days · 3 min")

  for key in ["c", "s", "f"] { tab.press(key) }
  expect pressed(tab) == ["Changed", "Same", "Failed"]
  expect tab.texts(css(".progress")) == ["That’s the round done"]
  expect tab.texts(css("a.freshness")) == ["67% of your index is probably fresh"]
  expect tab.is_visible("1 site has changed or moved.")
  expect tab.texts(css("aside li")) == ["Moss and Fern Retry due tomorrow"]

  tab.press("u")
  expect tab.texts(css(".progress")) == ["1 visit to go, about 3 minutes"]
  expect pressed(tab) == ["Changed", "Same"] and at_mark(tab) == ["Moss and Fern"]
}

test "every screen fits a phone, even with a long name and address" {
  set_time_limit(120s)
  long = Site {
    ..site_named("Long", [
      (90, :same),
      (70, :moved("https://long.example/{"a".repeat(150)}")),
      (1, :failed),
    ]),
    name: "W".repeat(80),
    note: "n".repeat(200),
    importance: :favorite,
    own_gap: 365,
  }

  away = Site { ..site_named("Away", []), name: "W".repeat(80), put_off_until: march_1 + 90 }
  tab = open_book(neighbors() + [long, away])
  tab.resize(360, 740)
  for address in ["/", "/sites", "/sites/long", "/sites/away", "/freshness", "/about"] {
    tab.visit(address)
    expect tab.count(css("h1")) == 1 and not tab.overflows_horizontally(css("html"))
  }

  tab.visit("/sites")
  tab.click("Select Ann")
  expect tab.is_visible("Set gap") and not tab.overflows_horizontally(css("html"))
}

test "clicking and typing at random breaks nothing" {
  set_time_limit(120s)
  open_book(neighbors(), at: each("/", "/sites/ann", "/sites")).run_random_steps(40)
}

// Each has been visited about monthly for five years.
fn large_book(size: Int) -> List<Site> {
  List.filled_by(
    size,
    n => site_named(
      "Site-{n}",
      List.filled_by(
        60,
        i => (
          (59 - i) * 30 + 1 + n % 40,
          if (i + n) % (2 + n % 5) == 0 { Outcome.changed } else { Outcome.same },
        ),
      ),
    ),
  )
}

test "a book of six hundred sites gives a round of ten" {
  set_time_limit(120s)
  tab = open_tab("/about")
  restore_backup(tab, backup_of(large_book(600)))
  tab.visit("/")
  expect round_names(tab).size == 10
  tab.press("c")
  expect tab.is_visible("9 visits to go, about 27 minutes")
  tab.click("Freshness")
  expect tab.count(css(".houses a")) == 600
}

test "an address that leads nowhere offers a way back" {
  tab = open_tab("/nowhere")
  tab.click("Back to tonight’s round")
  expect tab.is_visible("Try a sample book")
}
