// What an empty book shows, and the note that goes over the sample.
import ../book
import ./add_sites { AddSitesButton }
import ./removal { remove_sample }
import ./street { Plot, Street }

const showcase = List.filled_by(13, i => Plot {
  id: "house {i}",
  name: "Someone’s home page",
  chance: F64(1 + i * 7 % 9) / 10.0,
})

pub view Welcome() {
  <Street plots={showcase} keeper_at={3}>
    <h1>"Call on the small web, " <span>"a few doors each evening"</span></h1>
  </Street>
  <div class="welcome">
    <p class="lead">
      "Keep a book of the personal sites that you look in on. It learns how often each one changes, "
      "and tells you whose light is most likely to be on tonight."
    </p>
    <div class="row">
      <AddSitesButton class="primary"/>
      <button on.click={book.add_sample()}>"Try a sample book"</button>
    </div>
    <ol>
      <li>
        <h2>"Take your round"</h2>
        "It fits the time that you have, and starts with the sites that you’ve left too long."
      </li>
      <li>
        <h2>"Note what you find"</h2>
        "Changed, the same, moved or failed to load. It’s one press for each visit."
      </li>
      <li>
        <h2>"Watch it freshen"</h2>
        "A chart shows how much of your index is probably up to date. It all stays in this browser."
      </li>
    </ol>
  </div>
}

pub view SampleNote() {
  if book.has_sample {
    <p class="sample-note">
      "The sample’s sites are made up, so their links lead nowhere. "
      <button class="link" on.click={remove_sample()}>"Remove the sample"</button>
    </p>
  }
}
