// Putting a site off until a day, and bringing it back.
import time
import ../book
import ../rules/profile { Profile }
import ../rules/putting_off { Absence }
import ../today
import ../words

pub view PutOffCard(profile: Profile) {
  var date: time.Date? = none
  var problem: Text? = none

  fn put_off() {
    day = putting_off.allowed_day(@date?.day_number(), today.day) catch refusal {
      @problem = refusal.explain()
      return
    }

    book.put_off(profile.site.id, day)
    @problem = none
  }

  <section class="card stack" aria-label="Put it off" tabindex="-1">
    <h2>"Put it off"</h2>
    <form novalidate on.submit={put_off()}>
      <label>
        "Put off until"
        <input
          type="date"
          aria-invalid={@problem is not none}
          value={edit @date}
          on.input={@problem = none}
        />
      </label>
      <button>"Put off"</button>
    </form>
    if @problem is some(message) { <p class="danger" role="alert">{message}</p> }
    if putting_off.absence(profile, today.day) is some(absence) {
      <p class="absence" role="status">
        <b>"Put off until {words.date(absence.chosen)}"</b>
        if why_sooner(absence) is some(why) {
          <small class="warning">"{why} To keep it out, give it a longer gap with Edit."</small>
        }
      </p>
      <button on.click={book.bring_back(profile.site.id)}>"Bring back"</button>
    }
  </section>
}

fn why_sooner(absence: Absence) -> Text? {
  if absence.back_on == absence.chosen { return none }
  if absence.back_on == today.day { return "It’s past its maximum gap, so it still comes first." }
  "It’s back on {words.date(absence.back_on)}, as it will be past its maximum gap."
}
