// Asks where a site has moved to.
import widgets/dialog
import ../book
import ../rules/address
import ../rules/site { Site }
import ../today { When }
import ../walk

var asking_about: (Text, When)? = none

pub fn ask_where_it_moved(id: Str, when: When) {
  hold_mark(id, when)
  @asking_about = (id, when)
}

// Tonight's mark waits on the site for the finding that may follow.
fn hold_mark(id: Str, when: When) {
  if when is :today { walk.turn_to(id) }
}

pub view MoveDialog() {
  if @asking_about is some((id, when)) and book.find(id) is some(site) {
    <dialog.Dialog aria-label="Log a move" on.close={@asking_about = none}>
      <Form site={site} when={when}/>
    </dialog.Dialog>
  }
}

view Form(site: Site, when: When) {
  var typed = ""
  var problem: Text? = none

  fn log_move() {
    book.log_move(site.id, when, @typed) catch refusal {
      @problem = refusal.explain()
      return
    }

    hold_mark(site.id, when)  // The day may have turned while the dialog was open.
    @asking_about = none
  }

  <form on.submit={log_move()}>
    <h2>"Where has {site.name} moved?"</h2>
    <p class="muted">
      "It was at {address.short(site.address_on(when.shown()))}, and its history goes with it. "
      "If you can tell whether its pages had changed too, log that afterward."
    </p>
    <label>
      "New address"
      <input
        autofocus
        inputmode="url"
        autocapitalize="off"
        spellcheck="false"
        value={edit @typed}
        on.input={@problem = none}
      />
    </label>
    if @problem is some(message) { <p class="danger" role="alert">{message}</p> }
    <footer>
      <button type="button" on.click={@asking_about = none}>"Cancel"</button>
      <button class="primary">"Log the move"</button>
    </footer>
  </form>
}
