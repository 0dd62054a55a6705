import ../book

// The field for a site's own gap. Its form sets `problem` if what's typed has to be refused.
pub view GapField(edit typed: Text, edit problem: Text?) {
  <label>
    "Own gap, in days"
    <input
      inputmode="numeric"
      aria-label="Own gap, in days"
      aria-invalid={@problem is not none}
      value={edit @typed}
      on.input={@problem = none}
    />
    <small>
      "Leave it blank to follow the book’s maximum gap, which is {book.settings.max_gap} days."
    </small>
  </label>
  if @problem is some(message) { <p class="danger" role="alert">{message}</p> }
}
