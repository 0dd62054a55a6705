// The button and the dialog for adding sites, one at a time or by the hundred.
import icons { Icon }
import time
import widgets/dialog
import widgets/toasts
import ../book
import ../rules/address
import ../rules/intake { Intake }
import ../rules/site { Minutes }
import ../today
import ../words

const most_previewed = 4

// It's kept out here so that a stray click, which closes the dialog, doesn't lose a long list.
var pasted = ""
var is_open = false

pub view AddSitesButton(...button) {
  <button on.click={@is_open = true} ...><Icon name={icons.plus}/>"Add sites"</button>
}

pub view AddSitesDialog() {
  if @is_open {
    <dialog.Dialog aria-label="Add sites to the book" on.close={@is_open = false}>
      <Form/>
    </dialog.Dialog>
  }
}

view Form() {
  var minutes: Minutes? = 3
  var last_read: time.Date? = none
  live found = intake.read(@pasted, book.sites)

  // Lines that couldn't be read stay in the field, to be mended.
  fn add() {
    Intake { newcomers, unreadable, .. } = copy @found
    book.add(newcomers, @minutes else return, @last_read?.day_number())
    toasts.show("Added {newcomers.size.with_noun("site", "sites")}.", kind: :success)
    @pasted = unreadable.map(it => it.line).join("\n")
    @is_open = not unreadable.is_empty()
  }

  <form on.submit={add()}>
    <h2>"Add sites"</h2>
    <label>
      "Addresses"
      <textarea
        rows="5"
        autofocus
        spellcheck="false"
        value={edit @pasted}
        placeholder="moss.example Moss & Fern\nhttps://tilde.example/~ann"
      ></textarea>
    </label>
    <Preview found={@found}/>
    <div class="pair">
      <label>
        "Minutes for a visit" <input inputmode="numeric" required value={edit @minutes}/>
      </label>
      <label>
        "Last read on (if you know)"
        <input
          type="date"
          min="{today.earliest_visit}"
          max="{words.date_of(today.shown)}"
          value={edit @last_read}
        />
      </label>
    </div>
    <footer>
      <button type="button" on.click={@is_open = false}>"Cancel"</button>
      <button class="primary" disabled={@found.newcomers.is_empty()}>
        "Add {@found.newcomers.size.with_noun("site", "sites")}"
      </button>
    </footer>
  </form>
}

view Preview(found: Intake) {
  live shown = found.newcomers[..min(most_previewed, found.newcomers.size)].map(it => it)
  live with_commas = found.unreadable.filter(it => it.why is :comma_in_address)
  live unclear = found.unreadable.filter(it => it.why is :no_clear_address)

  <ul class="preview" aria-live="polite">
    if found == Intake {} {
      <li class="muted">"One to a line, with its name beside it if you like."</li>
    }
    for newcomer in @shown key newcomer.address {
      <li>"{newcomer.name} " <span class="muted">{newcomer.address}</span></li>
    }
    if found.newcomers.size > @shown.size {
      <li class="muted">"and {found.newcomers.size - @shown.size} more"</li>
    }
    if found.known.first() is some(first) {
      <li class="warning">
        "Already listed: {address.short(first)}{and_others(found.known.size)}"
      </li>
    }
    if @with_commas.first() is some(first) {
      <li class="danger">
        "A comma is inside the address in “{first.line}”{and_others(@with_commas.size)}"
      </li>
      <li class="muted">"Put a space after the comma, or write it as %2C."</li>
    }
    if @unclear.first() is some(first) {
      <li class="danger">"No clear address in “{first.line}”{and_others(@unclear.size)}"</li>
      <li class="muted">"Give each line one address, and try starting it with https://."</li>
    }
  </ul>
}

fn and_others(count: Int) -> Text {
  if count > 1 { " and {(count - 1).with_noun("other", "others")}" } else { "" }
}
