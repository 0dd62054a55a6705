// The dialog for a site's name, address, length of visit, importance, own gap and note.
import unicode
import widgets/dialog
import ../book
import ../rules/address
import ../rules/moving
import ../rules/site { Details, Importance, Minutes, Site, read_own_gap }
import ./gap_field { GapField }

pub view EditSite(site: Site, on.close) {
  var opened = site.details()
  var name = site.name
  var typed_address: Text = site.first_address
  var minutes: Minutes? = site.minutes
  var importance = site.importance
  var typed_gap: Text = site.own_gap.map(days => "{days}") else ""
  var note = site.note
  var problem: Text? = none
  var gap_problem: Text? = none

  fn save() {
    first_address = moving.unclaimed_address(@typed_address, site.id, book.sites) catch refusal {
      @problem = refusal.explain()
      return
    }

    own_gap = read_own_gap(@typed_gap) catch refusal {
      @gap_problem = refusal.explain()
      return
    }

    typed_name = unicode.trim(@name)
    shown_name: Text = if typed_name.is_empty() { address.short(first_address) } else { typed_name }
    typed = Details {
      name: shown_name,
      first_address,
      minutes: @minutes else return,
      note: unicode.trim(@note),
      importance: @importance,
      own_gap,
    }

    book.describe(site.id, typed.merged(@opened, site.details()))
    on.close()
  }

  <dialog.AlertDialog aria-label="Edit this site" on.close={on.close()}>
    <form on.submit={save()}>
      <h2>"Edit this site"</h2>
      <label>"Name" <input autofocus value={edit @name}/></label>
      <label>
        if site.history.moves().is_empty() { "Address" } else { "First address" }
        <input
          name="address"
          inputmode="url"
          spellcheck="false"
          value={edit @typed_address}
          on.input={@problem = none}
        />
        <small>
          "Change this only to mend a typing mistake. If the site has moved, log a move."
        </small>
      </label>
      if @problem is some(message) { <p class="danger" role="alert">{message}</p> }
      <div class="pair">
        <label>
          "Minutes for a visit" <input inputmode="numeric" required value={edit @minutes}/>
        </label>
        <label>
          "Importance"
          <select aria-label="Importance" value={edit @importance}>
            for choice in Importance.all {
              <option value={choice.name}>{choice.label}</option>
            }
          </select>
        </label>
      </div>
      <GapField typed={edit @typed_gap} problem={edit @gap_problem}/>
      <label>"Note" <textarea rows="2" value={edit @note}></textarea></label>
      <footer>
        <button type="button" on.click={on.close()}>"Cancel"</button>
        <button class="primary">"Save"</button>
      </footer>
    </form>
  </dialog.AlertDialog>
}
