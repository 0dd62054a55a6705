test "a line is drawn in days across and percent down, and breaks where days are missing" {
  span = Span { from: 10, to: 20 }
  readings = [(11, 1.0), (12, 0.25), (15, 0.5)].map(((day, fresh)) => Reading { day, fresh })
  expect runs(readings).map(run => points(span, run)) == ["1,0.0 2,75.0", "5,50.0"]
  expect outline(span, readings[..2]) == "M1,100 1,0.0 2,75.0V100Z"
  expect span.day_at(0.26) == 13 and span.day_at(-1.0) == 10 and span.place(15) == 50.0
}
