// The evening's round.
import locale
import widgets/shortcuts
import ../book
import ../keys
import ../mark
import ../parts/add_sites { AddSitesButton }
import ../parts/aim_picker { AimPicker }
import ../parts/evening_slider { EveningSlider }
import ../parts/findings { FindingsCard }
import ../parts/layout { Layout }
import ../parts/loose_ends { OverdueNote, UnreachableCard }
import ../parts/put_off { PutOffList }
import ../parts/stop { Stop }
import ../parts/street { Plot, Street }
import ../parts/welcome { Welcome }
import ../presses
import ../rules/round
import ../rules/standing { Standing }
import ../today
import ../words

pub view Tonight() at "/" in Layout {
  <div class="tonight" tabindex="-1">
    <title>"Tonight · Visiting Book"</title>
    if book.sites.is_empty() { <Welcome/> } else { <Evening/> }
  </div>
}

view Evening() {
  <Street
    plots={book.stops.filter_map(stop => plot_for(stop))}
    keeper_at={mark.position else book.stops.size}
    on.pick={go_to(value)}
  >
    <header>
      <hgroup>
        <h1>"Tonight’s round"</h1>
        <p>{locale.date(words.date_of(today.shown), :full)}</p>
      </hgroup>
      <AddSitesButton/>
    </header>
  </Street>
  <div class="with-aside">
    <Round/>
    <aside>
      <FreshnessCard/>
      <EveningCard/>
      <FindingsCard/>
      <PutOffList/>
      <UnreachableCard/>
      <details class="keys wide-only">
        <summary>"Take the round by keyboard"</summary><shortcuts.Sheet commands={keys.commands}/>
      </details>
    </aside>
  </div>
}

fn go_to(id: Str) {
  presses.pick(id)
  Window.scroll_into_view("stop-{id}")
}

fn plot_for(stop: Standing) -> Plot? {
  site = try book.find(stop.id)
  found = site.history.visits.last_where(visit => visit.was_logged_on(today.shown))?.outcome
  Plot { id: site.id, name: site.name, chance: stop.chance, found }
}

view Round() {
  live to_go = book.stops.filter(stop => not stop.is_done)

  <section aria-label="The round">
    if book.stops.is_empty() {
      <p class="empty">
        if book.standings.any(one => one.is_put_off) {
          "Apart from what’s put off, no site needs a visit tonight, or none that does fits the evening."
        } else {
          "No site needs a visit tonight, or none that does fits the evening."
        }
      </p>
    } else {
      <h2 class="progress" role="status">
        if @to_go.is_empty() {
          "That’s the round done"
        } else {
          "{@to_go.size.with_noun("visit", "visits")} to go, about {round.minutes_of(@to_go).with_noun("minute", "minutes")}"
        }
      </h2>
      <ol class="stops">
        for i, stop in book.stops {
          site = book.find(stop.id) else continue
          <Stop
            id="stop-{site.id}"
            site={site}
            standing={stop}
            aria-current={if mark.position == i { "step" }}
          />
        }
      </ol>
    }
    <OverdueNote/>
  </section>
}

view FreshnessCard() {
  if book.fresh_now is some(fresh) {
    <a class="card freshness" href="/freshness">
      <b class="fresh-now">{words.percent(fresh)}</b>
      <span>"of your index is probably fresh"</span>
      <span class="gauge"><span style.width="{100.0 * fresh}%"></span></span>
    </a>
  }
}

view EveningCard() {
  <section class="card stack">
    <h2>"Your evening"</h2>
    <EveningSlider/>
    <AimPicker/>
    <label>
      "Maximum gap, in days"
      <input
        inputmode="numeric"
        aria-label="Maximum gap, in days"
        value={book.settings.max_gap}
        on.change={book.set_max_gap(value)}
      />
      <small>
        "A site that you haven’t seen for longer than this comes first, unless it has a gap of its own."
      </small>
    </label>
  </section>
}
