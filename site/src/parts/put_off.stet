// Putting a site off until a day, and bringing it back.
import time
import ../book
import ../rules/profile { Profile }
import ../rules/putting_off { Absence }
import ../today
import ../words

pub view PutOffCard(profile: Profile) {
  var date: time.Date? = none
  var problem: Text? = none

  fn put_off() {
    day = putting_off.allowed_day(@date?.day_number(), today.at_this_press()) catch refusal {
      @problem = refusal.explain()
      return
    }

    book.put_off(profile.site.id, day)
    @problem = none
  }

  <section class="card stack" aria-label="Put it off" tabindex="-1">
    <h2>"Put it off"</h2>
    <form novalidate on.submit={put_off()}>
      <label>
        "Put off until"
        <input
          type="date"
          aria-invalid={@problem is not none}
          value={edit @date}
          on.input={@problem = none}
        />
      </label>
      <button>"Put off"</button>
    </form>
    if @problem is some(message) { <p class="danger" role="alert">{message}</p> }
    if putting_off.absence(profile, today.shown) is some(absence) {
      <p class="absence" role="status">
        <b>"Put off until {words.date(absence.chosen)}"</b>
        if why_sooner(absence) is some(why) {
          <small class="warning">"{why} To keep it out, give it a longer gap with Edit."</small>
        }
      </p>
      <button on.click={book.bring_back(profile.site.id)}>"Bring back"</button>
    }
  </section>
}

pub view PutOffList() {
  // The book is in order of name, which a tie keeps.
  live absent = book.profiles
    .filter_map(profile => entry_for(profile))
    .sorted_by(entry => entry.absence.back_on)

  if not @absent.is_empty() {
    <section class="card stack put-off" aria-label="Put off" tabindex="-1">
      <h2>"Put off"</h2>
      <ul class="list">
        for entry in @absent {
          <li>
            <div>
              <a href="/sites/{entry.id}">{entry.name}</a>
              <small>"Until {words.date(entry.absence.chosen)}"</small>
              if why_sooner(entry.absence) is some(why) { <small class="warning">{why}</small> }
            </div>
            <button class="small" on.click={book.bring_back(entry.id)}>"Bring back"</button>
          </li>
        }
      </ul>
    </section>
  }
}

data Entry { key id: Text, name: Text, absence: Absence }

fn entry_for(profile: Profile) -> Entry? {
  absence = try putting_off.absence(profile, today.shown)
  Entry { id: profile.site.id, name: profile.site.name, absence }
}

fn why_sooner(absence: Absence) -> Text? {
  if absence.back_on == absence.chosen { return none }
  if absence.back_on == today.shown { return "It’s past its maximum gap, so it still comes first." }
  "It’s back on {words.date(absence.back_on)}, as it will be past its maximum gap."
}
