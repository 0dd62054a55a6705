import ../book

pub view EveningSlider() {
  <label>
    <span>"Time to spend: " <b>"{book.settings.evening} minutes"</b></span>
    <input
      type="range"
      aria-label="Time to spend"
      min="5"
      max="180"
      step="5"
      value={book.settings.evening}
      on.input={book.set_evening(value)}
    />
  </label>
}
