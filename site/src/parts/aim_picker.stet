import ../book
import ../rules/site { Aim }

pub view AimPicker() {
  <div class="segmented" role="group" aria-label="Aim">
    for aim in Aim.all {
      <button aria-pressed={aim == book.settings.aim} on.click={book.set_aim(aim)}>
        {aim.label}
      </button>
    }
  </div>
}
