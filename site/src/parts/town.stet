// The whole book as a town at night, from the brightest house to the darkest.
import ../book
import ../words
import ./house { House }

// A larger book shows only its brightest houses, to keep the page quick.
const most_houses = 600

pub view Town() {
  live living = book.profiles
    .filter(profile => profile.condition() != :gone)
    .sorted_by(profile => -profile.standing.chance)

  <section class="town dark">
    <hgroup>
      <h2>"The neighborhood tonight"</h2>
      <p>
        "Each house is a site. The more of its windows are lit, the likelier it has something new."
        if @living.size > most_houses { " These are the brightest {most_houses}." }
      </p>
    </hgroup>
    // The table of sites has the same links and figures, in a form that suits a keyboard.
    <div class="houses" aria-hidden="true">
      for profile in @living[..min(most_houses, @living.size)] key profile.site.id {
        <a
          href="/sites/{profile.site.id}"
          tabindex="-1"
          aria-label={profile.site.name}
          data-tip="{profile.site.name}: {words.percent(profile.standing.chance)}"
        >
          <House id={profile.site.id} chance={profile.standing.chance}/>
        </a>
      }
    </div>
  </section>
}
