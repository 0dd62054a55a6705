// Logs a visit that wasn't in the round, or that was made on an earlier day.
import time
import ../rules/site { Site }
import ../today { When }
import ../words
import ./log_buttons { LogButtons }

pub view LogCard(site: Site) {
  var date: time.Date? = words.date_of(today.shown)

  // What the field holds if the keeper hasn't chosen another day.
  var unchosen = words.date_of(today.shown)

  task follow_today {
    restart on today.shown

    if @date == @unchosen { @date = words.date_of(today.shown) }
    @unchosen = words.date_of(today.shown)
  }

  <section class="card stack">
    <h2>"Log a visit"</h2>
    <label>
      "Day of the visit"
      <input
        type="date"
        min="{today.earliest_visit}"
        max="{words.date_of(today.shown)}"
        value={edit @date}
      />
    </label>
    if @date is some(chosen)
        and chosen >= today.earliest_visit
        and chosen.day_number() <= today.shown {
      when: When = if chosen == @unchosen { :today } else { :on(chosen.day_number()) }
      <div class="two-by-two"><LogButtons site={site} when={when}/></div>
    } else {
      <p class="danger" role="alert">"Choose a day from 1991 up to today."</p>
    }
  </section>
}
