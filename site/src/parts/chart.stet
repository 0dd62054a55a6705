// A chart of freshness over time. It's drawn in days across and percent down, and then stretched to
// fit, so its labels are HTML and keep their size on any screen.
import ../rules/freshness { Reading }
import ../rules/history { Day }
import ../today
import ../words

pub data Span { from: Day, to: Day } where from < to

// How far across the chart a day is, in percent.
pub fn Span.place(self, day: Int) -> F64 { 100.0 * F64(day - @from) / F64(@to - @from) }

fn Span.day_at(self, fraction: F64) -> Day {
  (F64(@from) + fraction * F64(@to - @from)).round().to_int_clamped(@from, @to)
}

fn Span.ticks(self) -> List<Day> { List.filled_by(5, i => @day_at(F64(i) / 4.0)) }

// `pointed` follows the pointer, or the arrow keys from today. `children` is drawn over the lines.
pub view Chart(span: Span, label: Str, edit pointed: Day?, lines: view(), children: view()) {
  fn step(days: Int) {
    @pointed = ((@pointed else today.shown) + days).clamp(span.from, span.to)
  }

  <div class="chart">
    <div
      class="plot-area"
      role="img"
      aria-label={label}
      tabindex="0"
      on.pointermove={@pointed = span.day_at(event.x / max(event.width, 1.0))}
      on.pointerdown={
        if event.touch or event.pen { @pointed = span.day_at(event.x / max(event.width, 1.0)) }
      }
      on.pointerleave={if not event.touch { @pointed = none }}
      on.blur={@pointed = none}
      on.keydown.left.prevent={step(-1)}
      on.keydown.right.prevent={step(1)}
    >
      for level in [0, 25, 50, 75, 100] {
        <div class="level" style.bottom="{level}%"><span>"{level}%"</span></div>
      }
      <svg viewBox="0 0 {span.to - span.from} 100" preserveAspectRatio="none">lines()</svg>
      if @pointed is some(day) { <div class="cursor" style.left="{span.place(day)}%"></div> }
      children()
    </div>
    <div class="days" aria-hidden="true">
      for i, day in span.ticks() key i {
        <span style.left="{span.place(day)}%">{words.short_date(day)}</span>
      }
    </div>
  </div>
}

pub view Line(span: Span, readings: [Reading], ...path) {
  <path class="line" d={runs(readings).map(run => "M{points(span, run)}").join("")} .../>
}

pub view Area(span: Span, readings: [Reading]) {
  <path class="area" d={runs(readings).map(run => outline(span, run)).join("")}/>
}

// A line breaks over any days that have no reading.
fn runs(readings: [Reading]) -> List<List<Reading>> {
  var found = List<List<Reading>>()
  for i, reading in readings {
    if i == 0 or readings[i - 1].day + 1 < reading.day { found.push([]) }
    found[found.size - 1].push(reading)
  }

  found
}

fn points(span: Span, run: [Reading]) -> Text {
  run.map(it => "{it.day - span.from},{(100.0 - 100.0 * it.fresh).to_fixed(1)}").join(" ")
}

fn outline(span: Span, run: [Reading]) -> Text {
  "M{run[0].day - span.from},100 {points(span, run)}V100Z"
}
