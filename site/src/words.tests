test "a pace is given in the unit that suits it" {
  said =
    [0.4, 1.6, 59.0, 61.0, 300.0, 1100.0].map(days => how_often(Pace { updates_a_day: 1.0 / days }))
  expect said.join(", ")
    == "every day, every 2 days, every 59 days, every 2 months, every 10 months, every 3 years"
}

test "only certainty is 100%" {
  expect [0.0, 0.126, 0.999, 1.0].map(fraction => percent(fraction)) == ["0%", "13%", "99%", "100%"]
}
