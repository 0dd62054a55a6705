// What the round leaves out, and why.
import ../book
import ../rules/profile { Profile }
import ../rules/putting_off
import ../rules/round
import ../today
import ../words
import ./strikes { Strikes }

pub view OverdueNote() {
  live left_out = round.overdue_left_out(book.standings, book.stops)
  live too_long = @left_out
    .filter(one => one.minutes > book.settings.evening)
    .filter_map(one => book.find(one.id)?.name)

  if not @left_out.is_empty() {
    <p class="alert warning">
      "There’s no time tonight for {@left_out.size.with_noun("overdue site", "overdue sites")}, "
      "which would take another {round.minutes_of(@left_out).with_noun("minute", "minutes")}."
      if @too_long.first() is some(name) { " {name} alone needs more than your whole evening." }
    </p>
  }
}

pub view UnreachableCard() {
  live unreachable = book.profiles
    .filter(profile => profile.condition() is :unreachable)
    .sorted_by(profile => putting_off.retry_day(profile, profile.outage else return 0, today.shown))

  if not @unreachable.is_empty() {
    <section class="card stack" aria-label="Not answering">
      <h2>"Not answering"</h2>
      <ul class="list">
        for profile in @unreachable key profile.site.id {
          outage = profile.outage else continue
          due_on = putting_off.retry_day(profile, outage, today.shown)
          <li>
            <div>
              <a href="/sites/{profile.site.id}">{profile.site.name}</a>
              <small>"Retry due {words.days_ahead(due_on - today.shown)}"</small>
            </div>
            <Strikes outage={outage}/>
          </li>
        }
      </ul>
    </section>
  }
}
