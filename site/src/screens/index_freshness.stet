// How fresh the index has been, and how fresh it's likely to be.
import ../book
import ../parts/aim_picker { AimPicker }
import ../parts/chart { Area, Chart, Line, Span }
import ../parts/evening_slider { EveningSlider }
import ../parts/layout { Layout }
import ../parts/town { Town }
import ../rules/forecast
import ../rules/freshness { Reading }
import ../rules/history { Day }
import ../rules/upkeep
import ../today
import ../words

const days_ahead = 14

table Period | label: Str | days: Int {
  month      | "30 days"  | 30
  quarter    | "90 days"  | 90
  year       | "A year"   | 365
}

pub view Freshness() at "/freshness" in Layout {
  <title>"Freshness · Visiting Book"</title>
  <header>
    <hgroup>
      <h1>"Freshness"</h1>
      <p>
        "The share of your sites that probably haven’t changed since you last saw them"
        if book.sites.any(site => site.importance != :ordinary) { ", weighted by importance" }
      </p>
    </hgroup>
    <div class="evening stack"><EveningSlider/><AimPicker/></div>
  </header>
  if book.fresh_now is some(now) {
    <Outlook now={now}/>
    <Town/>
  } else {
    <p class="empty">"There’s nothing to chart until the book has a site that isn’t gone."</p>
  }
}

view Outlook(now: F64) {
  live last_day = today.shown + days_ahead
  live if_kept = forecast.with_rounds(book.profiles, book.settings, today.shown, @last_day)
  live if_stopped = forecast.without_rounds(book.profiles, today.shown, @last_day)
  live needed = upkeep.minutes_to_keep_up(book.profiles, book.settings)

  <dl class="stats">
    <div><dt>"Fresh now"</dt><dd>{words.percent(now)}</dd></div>
    <div>
      <dt>"In two weeks, with your rounds"</dt>
      <dd>{words.percent_on(@last_day, @if_kept)}</dd>
    </div>
    <div>
      <dt>"In two weeks, if you stop"</dt>
      <dd>{words.percent_on(@last_day, @if_stopped)}</dd>
    </div>
    <div>
      <dt>"To keep within every gap"</dt>
      <dd class.danger={@needed > book.settings.evening}>"{@needed} min a day"</dd>
    </div>
  </dl>
  <FreshnessChart if_kept={@if_kept} if_stopped={@if_stopped}/>
}

view FreshnessChart(if_kept: [Reading], if_stopped: [Reading]) {
  var period = Period.quarter
  var pointed: Day? = none
  live span = Span { from: today.shown - @period.days, to: today.shown + days_ahead }
  live past = freshness.readings(book.profiles, @span.from, today.shown)
  live day = @pointed else today.shown

  <section class="card stack">
    <div class="row">
      <p class="readout" role="status">
        <b>"{words.date(@day)}: "</b>
        if @day <= today.shown {
          "{words.percent_on(@day, @past)} fresh"
        } else {
          "{words.percent_on(@day, if_kept)} with your rounds, {words.percent_on(@day, if_stopped)} without"
        }
      </p>
      <div class="segmented end" role="group" aria-label="How far back">
        for choice in Period.all {
          <button aria-pressed={choice == @period} on.click={@period = choice}>
            {choice.label}
          </button>
        }
      </div>
    </div>
    <Chart span={@span} label="The index’s freshness, day by day" pointed={edit @pointed}>
      view lines() {
        <Area span={@span} readings={@past}/>
        <Line span={@span} readings={if_stopped} class="if-stopped"/>
        <Line span={@span} readings={if_kept} class="if-kept"/>
        <Line span={@span} readings={@past} class="so-far"/>
      }
      <div class="future" style.left="{@span.place(today.shown)}%"><span>"Today"</span></div>
    </Chart>
    <div class="row legend">
      <span class="so-far">"So far"</span>
      <span class="if-kept">"With {book.settings.evening} minutes each evening"</span>
      <span class="if-stopped">"If you stop"</span>
    </div>
  </section>
}
