// The controls that set an importance or an own gap for all the selected sites.
import icons { Icon }
import widgets/dialog
import widgets/menus
import widgets/toasts
import ../book
import ../rules/site { Importance, Preference, read_own_gap }
import ../words
import ./gap_field { GapField }

pub view SetMany(count: Int, on.choose: Preference) {
  var is_asking = false

  <menus.Menu>
    view label() { "Set importance" <Icon name={icons.chevron_down}/> }
    for importance in Importance.all {
      <menus.MenuItem on.click={on.choose(:importance(importance))}>
        {importance.label}
      </menus.MenuItem>
    }
  </menus.Menu>
  <button on.click={@is_asking = true}>"Set gap"</button>
  if @is_asking {
    <GapDialog count={count} on.choose={on.choose(value)} on.close={@is_asking = false}/>
  }
}

view GapDialog(count: Int, on.choose: Preference, on.close) {
  var typed = ""
  var problem: Text? = none

  fn save() {
    own_gap = read_own_gap(@typed) catch refusal {
      @problem = refusal.explain()
      return
    }

    on.choose(:own_gap(own_gap))
    on.close()
  }

  <dialog.Dialog aria-label="Gap for the selected sites" on.close={on.close()}>
    <form on.submit={save()}>
      <h2>"Set the gap for {count.with_noun("site", "sites")}"</h2>
      <GapField typed={edit @typed} problem={edit @problem}/>
      <footer>
        <button type="button" on.click={on.close()}>"Cancel"</button>
        <button class="primary">
          if @typed.is_blank() { "Clear the gap" } else { "Set the gap" }
        </button>
      </footer>
    </form>
  </dialog.Dialog>
}

// Sets one thing for all of these sites. Its Undo lasts long enough to go and see what that did.
pub action apply(ids: List<Text>, preference: Preference) {
  overlap if running

  chosen = book.find_all(ids)
  if chosen.is_empty() { return }
  earlier = Map.of(chosen, site => (site.id, site.replaced_by(preference)))
  book.prefer_each(Map.of(chosen, site => (site.id, preference)))
  what: Text = match preference {
    :importance(importance) => "Made {words.sites(chosen)} {importance.label}."
    :own_gap(some(days)) => "Gave {words.sites(chosen)} a gap of {days} days."
    :own_gap(none) => "Put {words.sites(chosen)} on the book’s gap."
  }

  if await toasts.show_with_button(what, "Undo", duration: 5m) { book.prefer_each(earlier) }
}
