// Asks where a site has moved to.
import widgets/dialog
import ../book
import ../presses
import ../rules/address
import ../rules/site { Site }
import ../today { When }

pub view MoveDialog() {
  if presses.pending_move is some(move) and book.find(move.id) is some(site) {
    <dialog.Dialog aria-label="Log a move" on.close={presses.cancel_move()}>
      <Form site={site} when={move.place.when()}/>
    </dialog.Dialog>
  }
}

view Form(site: Site, when: When) {
  var typed = ""
  var problem: Text? = none

  fn log_move() {
    presses.finish_move(@typed) catch refusal { @problem = refusal.explain() }
  }

  <form on.submit={log_move()}>
    <h2>"Where has {site.name} moved?"</h2>
    <p class="muted">
      "It was at {address.short(site.address_on(when.shown()))}, and its history goes with it. "
      "If you can tell whether its pages had changed too, log that afterward."
    </p>
    <label>
      "New address"
      <input
        autofocus
        inputmode="url"
        autocapitalize="off"
        spellcheck="false"
        value={edit @typed}
        on.input={@problem = none}
      />
    </label>
    if @problem is some(message) { <p class="danger" role="alert">{message}</p> }
    <footer>
      <button type="button" on.click={presses.cancel_move()}>"Cancel"</button>
      <button class="primary">"Log the move"</button>
    </footer>
  </form>
}
