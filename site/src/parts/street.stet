// The round as a street at dusk, along which the keeper walks with his lantern.
import ../rules/history { Outcome }
import ../words
import ./house { House }

pub data Plot { key id: Text, name: Text, chance: F64, found: Outcome? = none }

// The list of the round says all that this does, so screen readers are spared it.
pub view Street(plots: [Plot], keeper_at: Int?, on.pick: Text, children: view()) {
  <div class="night dark">
    <div class="moon"></div>
    children()
    <div class="street" aria-hidden="true" style.max-width="{plots.size * 70}px">
      for plot in plots {
        <div class="plot" role="presentation" data-tip={plot.tip()} on.click={on.pick(plot.id)}>
          <House id={plot.id} chance={plot.light()}/>
          <span class="doorstep" data-outcome={plot.found.map(outcome => outcome.word())}></span>
        </div>
      }
      if keeper_at is some(position) {
        <Keeper style.left="{100.0 * F64(position) / F64(max(plots.size, 1))}%"/>
      }
    </div>
  </div>
}

// Once a site has been seen, its windows show what was found. A failure settles nothing.
table light_after(found: Outcome?, chance: F64) -> F64 {
  some(:changed) | _ => 1.0
  some(:same)    | _ => 0.0
  _              | _ => chance
}

fn Plot.light(self) -> F64 { light_after(@found, @chance) }

fn Plot.tip(self) -> Text {
  if @found is some(outcome) { return "{@name}: {outcome.word()}" }
  "{@name}: {words.percent(@chance)} likely changed"
}

view Keeper(...svg) {
  <svg class="keeper" viewBox="0 0 30 40" ...>
    <circle class="glow" cx="23" cy="24" r="15"/>
    <circle class="glow" cx="23" cy="24" r="8"/>
    <path class="coat" d="M8 13H14L16 17L23 18V20L15 20L16 31H14L15 40H12L11 32L9 40H6L8 31H5Z"/>
    <circle class="coat" cx="11" cy="9" r="3.6"/>
    <path class="coat" d="M5 7H8V2H14V7H17V8.4H5Z"/>
    <rect class="lantern" x="21" y="21" width="4" height="6" rx="1"/>
  </svg>
}
