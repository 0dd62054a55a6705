// What the evening has turned up for the keeper's index.
import icons { Icon }
import widgets/toasts
import ../book
import ../today

live to_read_again = book.sites.filter(
  site => site.history.on(today.shown).any(visit => visit.outcome is (:changed | :moved(_)))
)

action copy_addresses() {
  skip if running

  if await Clipboard.write(@to_read_again.map(site => site.address()).join("\n")) {
    toasts.show("Copied, one to a line.", kind: :success)
  } else {
    toasts.show("This browser wouldn’t copy them.", kind: :error)
  }
}

pub view FindingsCard() {
  if not @to_read_again.is_empty() {
    <section class="card stack" aria-label="For your index">
      <h2>"For your index"</h2>
      <p>"{@to_read_again.size.with_noun("site has", "sites have")} changed or moved."</p>
      <button on.click={copy_addresses()}>
        <Icon name={icons.clipboard_copy}/>"Copy addresses"
      </button>
    </section>
  }
}
