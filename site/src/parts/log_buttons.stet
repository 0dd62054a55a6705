// The buttons that log what a visit found. They stay in place once one is pressed, so a second
// click does no harm, and pressing another corrects the entry.
import icons { Icon }
import ../book
import ../rules/history { Finding, Visit }
import ../rules/site { Site }
import ../today { When }
import ./move_dialog { ask_where_it_moved }

pub view LogButtons(site: Site, when: When, on.finding, on.undo, children: view()) {
  live logged = site.history.on(when.shown())

  <div class="log-buttons" role="group" aria-label="What you found at {site.name}">
    <OutcomeButton site={site} when={when} outcome={:changed} on.press={on.finding()}>
      <Icon name={icons.sparkles}/>"Changed"
    </OutcomeButton>
    <OutcomeButton site={site} when={when} outcome={:same} on.press={on.finding()}>
      <Icon name={icons.equal}/>"Same"
    </OutcomeButton>
    <button
      class="outcome"
      data-outcome="moved"
      aria-pressed={@logged.any(visit => visit.is_move())}
      on.click={ask_where_it_moved(site.id, when)}
    >
      <Icon name={icons.truck}/>"Moved"
    </button>
    <OutcomeButton site={site} when={when} outcome={:failed} on.press={on.finding()}>
      <Icon name={icons.unplug}/>"Failed"
    </OutcomeButton>
    // A day can have several entries, so the second half of a double click is ignored.
    <button
      class="ghost icon undo"
      aria-label="Undo"
      data-tip="Take this entry back"
      disabled={not site.history.has_visit_on(when.shown())}
      on.click={
        if event.click_count <= 1 { book.take_back(site.id, when) }
        on.undo()
      }
    >
      <Icon name={icons.undo_2}/>
    </button>
    children()
  </div>
}

view OutcomeButton(site: Site, when: When, outcome: Finding, on.press, children: view()) {
  live visit = Visit { day: when.shown(), outcome }

  <button
    class="outcome"
    data-outcome={outcome.word()}
    aria-pressed={site.history.visits.has(@visit)}
    on.click={
      book.log_finding(site.id, when, outcome)
      on.press()
    }
  >
    children()
  </button>
}
