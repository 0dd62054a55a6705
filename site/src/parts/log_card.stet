// Logs a visit that wasn't in the round, or that was made on an earlier day.
import time
import ../rules/site { Site }
import ../today
import ../words
import ./log_buttons { LogButtons }

pub view LogCard(site: Site) {
  var date: time.Date? = words.date_of(today.day)

  <section class="card stack">
    <h2>"Log a visit"</h2>
    <label>
      "Day of the visit"
      <input
        type="date"
        min="{today.earliest_visit}"
        max="{words.date_of(today.day)}"
        value={edit @date}
      />
    </label>
    if @date is some(chosen)
        and chosen >= today.earliest_visit
        and chosen.day_number() <= today.day {
      <div class="two-by-two"><LogButtons site={site} day={chosen.day_number()}/></div>
    } else {
      <p class="danger" role="alert">"Choose a day from 1991 up to today."</p>
    }
  </section>
}
