// The frame around every screen.
import browser
import icons { Icon }
import router
import widgets/dialog
import widgets/toasts
import widgets/tooltips
import ../book
import ../keys
import ../shelf
import ./add_sites { AddSitesDialog }
import ./double_clicks { drop_stray_clicks }
import ./move_dialog { MoveDialog }
import ./welcome { SampleNote }

pub view Layout(children: view()) {
  live section: Text = router.segments().first() else ""

  // The round's keys are heard here, since the focus may be in the top bar or on a toast.
  <div
    class="shell"
    on.mount={drop_stray_clicks(element)}
    on.keydown={if @section == "" { keys.hear(event) }}
  >
    <header>
      <a class="brand" href="/"><Icon name={icons.book_open}/>"Small Web Visiting Book"</a>
      <nav>
        <a href="/" aria-current={if @section == "" { "page" }}>
          <Icon name={icons.moon}/>"Tonight"
        </a>
        <a href="/sites" aria-current={if @section == "sites" { "page" }}>
          <Icon name={icons.house}/>
          "Sites"
        </a>
        <a href="/freshness" aria-current={if @section == "freshness" { "page" }}>
          <Icon name={icons.chart_line}/>"Freshness"
        </a>
        <a href="/about" aria-current={if @section == "about" { "page" }}>
          <Icon name={icons.book_marked}/>"Guide & backup"
        </a>
      </nav>
    </header>
    <main class="flow">
      <StorageTrouble/>
      if shelf.is_loading { <p class="muted">"Opening the book…"</p> } else { children() }
      <SampleNote/>
    </main>
    <AddSitesDialog/>
    <MoveDialog/>
    <tooltips.Tooltips/>
    <toasts.ToastList/>
    <dialog.ConfirmDialog/>
  </div>
}

view StorageTrouble() {
  if shelf.is_unavailable {
    <p class="alert danger" role="alert">
      "This browser won’t open its storage, so the book can’t be read or saved."
    </p>
  }
  if book.flaw is some(flaw) {
    <p class="alert warning" role="alert">
      "{flaw.explain()} {flaw.remedy()} Until you do, a backup of this book can’t be restored."
    </p>
  }
  if shelf.unreadable_count > 0 {
    <p class="alert warning" role="alert">
      "{shelf.unreadable_count.with_noun("saved site", "saved sites")} couldn’t be read, and won’t be in the round or in a backup."
    </p>
  }
}
