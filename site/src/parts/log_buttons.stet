// The buttons that log what a visit found. They stay in place once one is pressed, so a second
// click does no harm, and pressing another corrects the entry.
import icons { Icon }
import ../presses { Place }
import ../rules/history { Finding, Visit }
import ../rules/site { Site }
import ./double_clicks { is_first_click }

pub view LogButtons(site: Site, place: Place, children: view()) {
  live day = place.when().shown()

  <div class="log-buttons" role="group" aria-label="What you found at {site.name}">
    <FindingButton site={site} place={place} outcome={:changed}>
      <Icon name={icons.sparkles}/>"Changed"
    </FindingButton>
    <FindingButton site={site} place={place} outcome={:same}>
      <Icon name={icons.equal}/>"Same"
    </FindingButton>
    <button
      class="outcome"
      data-outcome="moved"
      aria-pressed={site.history.on(@day).any(visit => visit.is_move())}
      on.click={presses.begin_move(site.id, place)}
    >
      <Icon name={icons.truck}/>"Moved"
    </button>
    <FindingButton site={site} place={place} outcome={:failed}>
      <Icon name={icons.unplug}/>"Failed"
    </FindingButton>
    <button
      class="ghost icon undo"
      aria-label="Undo"
      data-tip="Take this entry back"
      disabled={not site.history.has_visit_on(@day)}
      on.click={if is_first_click(event) { presses.undo(site.id, place) }}
    >
      <Icon name={icons.undo_2}/>
    </button>
    children()
  </div>
}

view FindingButton(site: Site, place: Place, outcome: Finding, children: view()) {
  live visit = Visit { day: place.when().shown(), outcome }

  <button
    class="outcome"
    data-outcome={outcome.word()}
    aria-pressed={site.history.visits.has(@visit)}
    on.click={presses.log_finding(site.id, place, outcome)}
  >
    children()
  </button>
}
