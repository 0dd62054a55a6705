// One site's visits, under the chance that the index's copy of it was fresh on each day.
import ../rules/freshness
import ../rules/history { Day }
import ../rules/profile { Profile }
import ../today
import ../words
import ./chart { Area, Chart, Line, Span }

pub view Timeline(profile: Profile) {
  var pointed: Day? = none
  live span = Span {
    from: today.shown - (today.shown - profile.site.first_day()).clamp(28, 365),
    to: today.shown,
  }

  live readings = freshness.readings([profile], @span.from, @span.to)
  live day = @pointed else today.shown

  <section class="card stack timeline">
    <h2>"The chance that your copy is fresh"</h2>
    <p class="readout" role="status">
      <b>"{words.date(@day)}: "</b>
      if profile.outage?.gone_on() is some(gone_on) and @day >= gone_on {
        "gone"
      } else {
        {words.percent_on(@day, @readings)}
      }
      for i, visit in profile.past.on(@day) key i { ", {visit.outcome.word()}" }
    </p>
    <Chart span={@span} label="This site’s freshness, day by day" pointed={edit @pointed}>
      view lines() {
        <Area span={@span} readings={@readings}/>
        <Line span={@span} readings={@readings}/>
      }
      for i, visit in profile.past.visits key i {
        if visit.day < @span.from { continue }
        <span
          class="visit-mark"
          data-outcome={visit.outcome.word()}
          style.left="{@span.place(visit.day)}%"
        ></span>
      }
    </Chart>
  </section>
}
