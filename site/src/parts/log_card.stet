// Logs a visit that wasn't in the round, or that was made on an earlier day.
import time
import ../rules/site { Site }
import ../today { When }
import ../words
import ./log_buttons { LogButtons }

pub view LogCard(site: Site) {
  var date: time.Date? = words.date_of(today.shown)

  // Unless the keeper has typed something other than today, a visit is for the day of his press.
  var has_chosen = false

  fn note_choice() { @has_chosen = @date != words.date_of(today.shown) }

  // A day that he typed too soon is no longer a choice once it has come.
  task follow_today {
    restart on today.shown

    if @has_chosen { note_choice() } else { @date = words.date_of(today.shown) }
  }

  <section class="card stack">
    <h2>"Log a visit"</h2>
    <label>
      "Day of the visit"
      <input
        type="date"
        min="{today.earliest_visit}"
        max="{words.date_of(today.shown)}"
        value={edit @date}
        on.input={note_choice()}
      />
    </label>
    if @date is some(date) and today.earliest_visit <= date <= words.date_of(today.shown) {
      when: When = if @has_chosen { :on(date.day_number()) } else { :today }
      <div class="two-by-two"><LogButtons site={site} place={:own_page(when)}/></div>
    } else {
      <p class="danger" role="alert">"Choose a day from 1991 up to today."</p>
    }
  </section>
}
