// A site's visits, newest first, each with what the book made of it.
import icons { Icon }
import widgets/toasts
import ../book
import ../rules/address
import ../rules/history { Visit }
import ../rules/site { Site }
import ../today
import ../words
import ./double_clicks { is_first_click }

pub view Ledger(site: Site) {
  <section aria-label="Visits" tabindex="-1">
    <h2>{site.history.visits.size.with_noun("visit", "visits")}</h2>
    if site.history.visits.is_empty() {
      <p class="muted">"The first one will start this site’s clock."</p>
    }
    <ol class="ledger">
      for i, visit in site.history.visits.reversed() key i {
        position = site.history.visits.size - 1 - i
        <li data-outcome={visit.outcome.word()}>
          <span class="day">{words.date(visit.day)}</span>
          <b>
            <span class="visit-mark" data-outcome={visit.outcome.word()}></span>
            {visit.outcome.word()}
          </b>
          <span class="remark">{remark(visit, site)}</span>
          <button
            class="ghost icon small"
            aria-label="Strike out"
            data-tip="Strike out"
            on.click={if is_first_click(event) { strike_out(site.id, position, visit) }}
          >
            <Icon name={icons.eraser}/>
          </button>
        </li>
      }
    </ol>
  </section>
}

fn remark(visit: Visit, site: Site) -> Text {
  if visit.day > today.shown { return "dated after today, so it doesn’t count yet" }
  match visit.outcome {
    :failed => "says nothing about changes"
    :moved(to) => "to {address.short(to)}"
    :last_read => "says nothing of the days before"
    :changed | :same => {
      previous = site.history.at_start_of(visit.day).last_look()
        else return "the first look, which starts the clock"
      if previous == visit.day { return "on the day that it was last read" }
      "after {(visit.day - previous).with_noun("day", "days")}"
    }
  }
}

action strike_out(id: Text, position: Int, visit: Visit) {
  overlap if running

  book.strike_out(id, position, visit)
  if await toasts.show_with_button(
    "Struck out the entry for {words.date(visit.day)}.",
    "Put it back",
  ) {
    book.put_back(id, position, visit)
  }
}
