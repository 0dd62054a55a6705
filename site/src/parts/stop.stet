// One line of the round: a site, why it's there, and the buttons that log the visit.
import ../book
import ../presses
import ../rules/outage
import ../rules/site { Site }
import ../rules/standing { Standing }
import ../today
import ../words
import ./double_clicks { is_first_click }
import ./house { House }
import ./importance_badge { ImportanceBadge }
import ./log_buttons { LogButtons }
import ./site_link { SiteLink }

pub view Stop(site: Site, standing: Standing, ...li) {
  live past = site.history.at_start_of(today.shown)

  // This is a mousedown, since a pointerdown doesn't count clicks.
  <li
    class="stop"
    class.done={standing.is_done}
    on.mousedown={if is_first_click(event) { presses.pick(site.id) }}
    ...
  >
    <House id={site.id} chance={standing.chance} class="portrait"/>
    <div class="about">
      <div class="title">
        <a class="name" href="/sites/{site.id}">{site.name}</a>
        <SiteLink site={site} on.click={presses.pick(site.id)}/>
      </div>
      <p class="why">
        if standing.status is :overdue { <span class="badge warning">"Overdue"</span> " " }
        if outage.current(@past) is not none { <span class="badge danger">"Retry"</span> " " }
        if site.importance != :ordinary { <ImportanceBadge importance={site.importance}/> " " }
        if @past.last_look() is none {
          "Never seen"
        } else {
          "{words.percent(standing.chance)} likely changed · seen {words.days_ago(standing.gap)}"
        }
        if book.settings.aim is :freshness {
          " · " <span class="worth">"worth {standing.worth.to_fixed(1)} days"</span>
        }
        " · {site.minutes} min"
      </p>
      if standing.is_put_off and not standing.is_done {
        <p class="stays warning" role="status">
          "Put off, but it’s past its maximum gap, so it stays. To keep it out, give it a longer gap."
        </p>
      }
      if not site.note.is_empty() { <p class="note">{site.note}</p> }
    </div>
    <LogButtons site={site} place={:tonight}>
      if not standing.is_done {
        <button class="ghost not-tonight" on.click={presses.not_tonight(site.id)}>
          "Not tonight"
        </button>
      }
    </LogButtons>
  </li>
}
