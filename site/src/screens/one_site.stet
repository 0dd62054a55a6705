// All that the book knows of one site.
import icons { Icon }
import router
import ../book
import ../parts/condition_badge { ConditionBadge }
import ../parts/edit_site { EditSite }
import ../parts/house { House }
import ../parts/importance_badge { ImportanceBadge }
import ../parts/layout { Layout }
import ../parts/ledger { Ledger }
import ../parts/log_card { LogCard }
import ../parts/put_off { PutOffCard }
import ../parts/removal { remove_sites }
import ../parts/site_link { SiteLink }
import ../parts/strikes { Strikes }
import ../parts/timeline { Timeline }
import ../rules/address
import ../rules/outage { Outage }
import ../rules/pace
import ../rules/profile { Profile }
import ../rules/putting_off
import ../rules/site { Site }
import ../today
import ../words

pub view OneSite(id: Text) at "/sites/{id}" in Layout {
  if book.profiles.first_where(profile => profile.site.id == id) is some(profile) {
    <title>"{profile.site.name} · Visiting Book"</title>
    <Heading profile={profile}/>
    if profile.outage is some(outage) {
      <OutageNote outage={outage} due_on={putting_off.retry_day(profile, outage, today.shown)}/>
    }
    <Figures profile={profile}/>
    <Timeline profile={profile}/>
    <div class="with-aside">
      <Ledger site={profile.site}/>
      <aside>
        <LogCard site={profile.site} key={id}/>
        <PutOffCard profile={profile} key={id}/>
        if not profile.site.history.moves().is_empty() { <AddressesCard site={profile.site}/> }
      </aside>
    </div>
  } else {
    <title>"Not found · Visiting Book"</title>
    <div class="empty">
      <h1>"That site isn’t in the book"</h1><a href="/sites">"See all sites"</a>
    </div>
  }
}

view Heading(profile: Profile) {
  var is_editing = false

  fn remove() {
    if await remove_sites([profile.site.id]) { router.replace("/sites") }
  }

  site = profile.site

  <header>
    <div class="nameplate">
      <House
        id={site.id}
        chance={if profile.condition() is :gone { 0.0 } else { profile.standing.chance }}
        class="portrait"
      />
      <div>
        <h1>{site.name}</h1>
        <div class="row">
          <ConditionBadge condition={profile.condition()}/>
          <ImportanceBadge importance={site.importance}/>
          <SiteLink site={site}/>
        </div>
        <p class="gap">
          "Maximum gap: {profile.standing.max_gap} days, "
          if site.own_gap is none { "the book’s" } else { "its own" }
        </p>
        if not site.note.is_empty() { <p class="note">{site.note}</p> }
      </div>
    </div>
    <div class="row">
      <button on.click={@is_editing = true}><Icon name={icons.pencil}/>"Edit"</button>
      <button class="ghost" on.click={await remove()}><Icon name={icons.trash}/>"Remove"</button>
    </div>
  </header>
  if @is_editing {
    <EditSite key={site.id} site={site} on.close={@is_editing = false}/>
  }
}

view OutageNote(outage: Outage, due_on: Int) {
  <div class="alert danger outage">
    <Strikes outage={outage}/>
    <p>
      "It has failed every visit since {words.date(outage.since)}"
      if outage.gone_on() is some(day) {
        ", and was called gone on {words.date(day)}. It’s out of your rounds until you log a move, or a visit on which it loads."
      } else {
        ". A retry is due {words.days_ahead(due_on - today.shown)}."
      }
    </p>
  </div>
}

view Figures(profile: Profile) {
  live range = pace.plausible_range(profile.evidence)
  live is_seen = profile.past.last_look() is not none

  <dl class="stats">
    <div>
      <dt>"Changes about"</dt>
      if profile.evidence.is_empty() {
        <dd>"not known yet"</dd>
        <dd>"Taken as monthly until two visits can be compared"</dd>
      } else {
        <dd>{words.how_often(profile.pace)}</dd>
        <dd>
          if profile.changes_seen() == 0 {
            "No change seen, so {words.how_often(@range.1)} at most"
          } else {
            "Plausibly {words.how_often(@range.1)} to {words.how_often(@range.0)}"
          }
        </dd>
      }
    </div>
    <div>
      <dt>"Changes you’ve seen"</dt>
      <dd>"{profile.changes_seen()}"</dd>
      if profile.changes_seen() > 0 {
        <dd>
          "From about {profile.pace.updates_behind(profile.evidence).to_fixed(1)} updates, as some hide behind others"
        </dd>
      }
    </div>
    <div>
      <dt>"Last seen"</dt>
      <dd>
        if @is_seen { {words.days_ago(profile.standing.gap)} } else { "never" }
      </dd>
      if @is_seen and profile.condition() != :gone {
        <dd>"{words.percent(profile.standing.chance)} likely to have changed since"</dd>
      }
    </div>
  </dl>
}

view AddressesCard(site: Site) {
  <section class="card stack">
    <h2>"Where it has lived"</h2>
    <ol class="list addresses">
      for i, known in site.addresses().reversed() key i {
        <li class.muted={i > 0}>{address.short(known)}</li>
      }
    </ol>
  </section>
}
