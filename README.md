# Small Web Visiting Book

A log of visits to personal websites, for someone who keeps a search index by hand. It learns how
often each site changes, plans a round that fits the evening, and charts how fresh the index
probably is. It has no server, and never contacts the sites: you visit them, and it keeps the book.

It's written in Stet, whose pages are experimental. It has only been tried in Chromium.

## Using it

    stet run --watch    # serves it at http://127.0.0.1:8080, and needs Node 22.15 or later
    stet release        # writes the site to site/dist

Paste in your addresses with **Add sites**, or press **Try a sample book**.

- **Tonight** is the round. Open each site, and press Changed, Same, Moved or Failed, or use the
  keys O, C, S, M and F. They work anywhere on that screen, unless you're in a text field or a
  dialog is open. After Moved, the mark stays on that site until you log a finding or turn to
  another. Each house is a site, and its lit windows are the chance of something new.
- **Sites** lists them all. A site's own page has its pace, its visits and its old addresses, and
  there you can log a visit for an earlier day or strike one out. Removing sites that have
  entries asks first, and can be undone for ten seconds.
- **Freshness** charts the index, and the next two weeks with and without your rounds.
- **Guide & backup** explains the reasoning. The book is only in your browser, so download a copy.

**Undo, or U, takes back a day's latest entry.** After a finding that replaced another, it leaves
the day as it was before that press, and more Undos step further back. The same finding twice is one
step. What was replaced is only remembered until the tab is reloaded, or a backup is restored.
Striking out just removes an entry, and "Put it back" is refused if the day has another finding.

Three settings say where the evening goes. They're saved with the book, and are in its backups.

- **The aim** is beside the evening's length. "Keep the index fresh", on which every book starts,
  scores a site by a visit's worth in days: (chance of a change × days between changes) − (chance
  of no change × days unseen), or 30 if it was never seen. "Find changes" scores it by its chance.
- **Importance** is Favorite, Ordinary or Minor, which weigh 3, 1 and ⅓. Retries, and then promising
  sites, go by score × weight ÷ minutes. The index's freshness is the average by today's weights.
- **A site's own gap**, of 7 to 365 days, takes the place of the book's. Overdue sites go by how
  many days they're past their gaps, whatever their importance.

Any tie in the round goes to the more important site, and then by name. Edit sets a site's
importance and gap, and the Sites table sets either for all the selected rows, with an Undo.

**A site can be put off.** "Not tonight", or the key N, puts a line that you haven't visited off
until tomorrow, and the mark goes to the next site. "Put off until", on a site's page, takes a day
from tomorrow to 90 days ahead, and replaces any earlier one.

- Until that day the site is left out of the round and the forecast's rounds, unless it's overdue,
  and its minutes go to the next sites that fit. It isn't a visit, and changes none of its figures.
- Its page gives the day, and Tonight lists such sites, soonest back first and then by name. "Bring
  back", on either, ends it at once.
- You can still log a visit on its page. Today's shows in the round, and the day stands.
- The day is saved with the site, and is in backups. Old books and backups have nothing put off.

**A pasted list is read a line at a time,** by rules that are only tested. No guess is always right,
so look at the preview.

- If just one word begins with http:// or https://, that's the address, and the rest is the name.
  So `a.example https://b.example` is one site, named "a.example".
- Otherwise a line of nothing but addresses is several sites, so `Node.js moss.example` is two. If
  it has other words, and two could be the address, as in `Node.js notes moss.example`, it's left
  for you to mend.
- So is a line whose address has a comma inside it, as a CSV file's lines do. Put a space after the
  comma, or write it as %2C. Edit and Moved take such addresses as they are.
- The first word is dropped if it's just -, * or •, or digits and then a full stop or a closing
  round bracket. So is a lone - beside the address. A name that begins "1984." loses that, and
  other marks, such as "a)", "(1)" or a longer dash, stay in the name.

A host has to serve index.html for any path that isn't a file, such as /sites.

## The rules

The rules are in site/src/rules. A proof covers every answer that a rule gives, but doesn't promise
that it always gives one. The code that joins the rules is only tested: what the page draws, which
rule a button calls, and that each rule is given your sites, your settings and today's date. "The
round" below is tonight's. That the forecast's rounds keep the same rules is only tested.

**What you log or put off goes by the real day at that press, unless you chose an earlier day.**
- Proved, by Stet's experimental claims on pages: the clock is read at each press that logs a visit
  or puts a site off.
- Only tested: that the day which was read is the one that's used, by each button and key, and that
  the page shows a new day within two seconds.

**Neither a move nor a failed visit counts as seeing a site.**
- Proved: adding moves and failed visits to a history, on any days and in any order, changes neither
  the estimate, nor the days since the site was seen, nor its chance of a change, in the round or on
  its own page, nor what a visit is worth. They never lift the freshness chart on any day, unless
  they change which sites are gone by then.
- Where that stops: a failure that's logged over the same day's Changed or Same corrects it, so the
  figures are as if the site hadn't been seen that day. The forecast "with your rounds" isn't
  covered, since a move or a failure changes which sites those rounds visit.
- Only tested: that pressing Failed, Changed or Same adds no entry besides that one.

**Days count as unchanged only if you logged Same at their end.**
- Proved: each span of days that the estimate is given runs from one sight of the site to the next,
  and counts as unchanged only if it ends in Same. None ends on the day that a site was last read.
- Proved: adding a site logs no visit, and the day that you give as last read is when it was last
  seen. Nothing that you log replaces that entry. It takes no time from the evening, and a site
  that was last read today is in the round only if you log a visit too.
- Only tested: that "last read" can be struck out but not undone, and that old books and backups
  open with their Same entries as they are.

**A site is called gone only after repeated failures over weeks.**
- Proved: a site is gone just when it has four failures, each a week or more after the one before,
  with nothing but failures since the first. That holds in the round and on its page, and the chart
  doesn't drop it any sooner. The wait for a retry is a day longer than the outage has lasted, up to
  a week.

**A move keeps the whole history.**
- Proved: logging a move adds one entry and keeps all the others. Logging anything else never erases
  a move, or an entry for another day. A site's address is that of its latest move. Editing a site
  keeps its history. Striking out takes away just the chosen entry. No change to a site loses any
  entry but one that's struck out or undone, or a finding that's corrected.
- Where that stops: a move that a wrong clock has dated after today already sets the address.
- Only tested: "Put it back" returns a struck entry to just where it was, the link on the page goes
  to the site's address, and an edit keeps what another tab has changed in the other fields.

**Taking something back never costs you another finding.**
- Proved: "Put it back" loses no entry, and is refused for a finding whose day has one by then.
- Proved: Undo straight after a finding that differs from your last for that day leaves the whole
  site as it was, in the same order, and leaves the earlier steps as they were.
- Where that stops: on a day that an old book has several findings for, only the last is given back.
- Only tested: Undo of a move and after striking out, that the same finding twice is one step, that
  each site and day has its own steps, what happens when another tab has logged since, and the mark.

**Sites past their maximum gap come first, in a round that fits the evening.**
- Proved: a site is overdue just when it's past its own gap, or the book's if it has none, and is
  neither gone nor waiting for a retry.
- Proved: overdue sites come before all others, most days past the gap first. No aim, importance or
  putting off changes that. One is left out only if it doesn't fit beside the other overdue sites
  and the visits already made.
- Proved: the round is no longer than the evening, unless the visits already made have overrun it.
- Proved: a retry that's due, or any other site that loads and has a one in ten chance, is only left
  out for lack of time or because it's put off, and retries go first. You're sent to no other site,
  and to none twice.
- Proved: an overdue site is never left out to make time for one that's less overdue, nor a retry
  for a promising site.
- Proved: among retries, and among promising sites, the order is by the aim's score × weight ÷
  minutes. A tie, there or among overdue sites, goes to the more important site.
- Only tested: the formula for a worth, that the last tie goes by name, and that the round keeps its
  order as you work through it. That a worth isn't negative is checked at run time.

**Making a site more important never drops it from tonight's round, or moves it later.**
- Proved: for any evening and either aim, when one site's importance is raised and all else stays.
- Where that stops: of several sites that are raised at once, one can overtake another and take its
  time, as when a Minor site and an Ordinary one are both made Favorite.

**No aim, importance or gap changes a site's history, pace or chance of a change.**
- Proved: setting an importance or a gap, by Edit or from the table, keeps the history. Neither
  they nor the book's gap alter the pace or the chance on a site's page, or the chance and the worth
  in the round. The aim isn't passed to the code that works those out.
- Proved: the table's change to a site sets just the one field, and its Undo gives that field its
  earlier value and keeps all the rest.
- Only tested: that those reach just the selected rows, that the three settings outlast a reload, a
  backup and Undo after Remove, and that a bad one is refused, whether it's typed or in a backup.

**Putting a site off isn't a visit.**
- Proved: putting a site off or bringing it back sets just that day. It changes neither the history,
  pace, strikes or chance on its page, nor its chance or worth in the round, nor the index's
  freshness today or on any day before.
- Proved: a site that's put off is in the round only if it's overdue or was visited that day. From
  the chosen day on, it's judged as usual. If it will be overdue sooner, the day that's worked out
  for that is right, so long as nothing more is logged.
- Proved: "Put off until" takes every day from tomorrow to 90 days ahead, and no other. No visit,
  move, edit or setting changes the day.
- Where that stops: a backup isn't held to the 90 days.
- Only tested: where the mark goes, the order of Tonight's list, and that the day outlasts a reload,
  a backup and Undo after Remove.

**The forecast takes no credit for giving up on a site.**
- Proved: on every day, both of its lines are the weighted average over just the sites that aren't
  gone today.
- Only tested: that the chart so far drops a site from the day that it was called gone, and the
  time that it takes to keep within every gap.

**No two sites share an address, past or present, and a site has one finding a day.**
- Proved: a backup that breaks either rule is refused, and one that can be read isn't refused for
  anything else but a bad or repeated id. A site that's added or put back by Undo is refused just
  when it clashes with another. Logging, striking out, putting back and editing never give a site
  another's address, or a second finding on a day.
- Where that stops: each tab checks the book as it has it, so two that save in the same moment can
  still clash. A saved book that already breaks a rule stays readable, and is kept as it is. It's
  proved that the check finds any such flaw, and tested that the page then says what to mend.
- Only tested: which spellings count as the same address.

**The estimate allows for updates that hide between visits.**
- Only tested: the estimate itself, against figures that were worked out separately, against a plain
  formula for the likeliest rate, and on simulated sites whose true rate is known.
- Proved: each point on the chart is the weighted average over that day's sites.
- Only tested: the formula for a chance of a change, the forecast's figures, and that the chart
  counts each site from its first day, with its own visits and pace. That a chance is between 0 and
  1 is checked at run time.

**The page asks before it replaces the book, or removes a site that has entries.**
- Proved, by Stet's experimental claims on pages: a backup is only restored after a yes. A site with
  entries is only removed after one too, unless it came with the sample. No site is saved without
  passing the checks above on addresses and findings.
- Only tested: what each question says, and the saving itself, in shelf.stet.

## Where the brief was silent

- Under a one in ten chance of a change isn't worth a visit, whatever the aim or the importance. A
  site that was never seen counts as certain.
- Scores are compared to nine decimal places, and names without regard to capitals.
- The table's Undo for an importance or a gap is offered for five minutes, or until a reload. It
  gives back the earlier value even if that field has been set again since, or restored from a
  backup, and passes over a site that has been removed. Setting either clears the selection.
- The table's "Own gap" is blank for a site that follows the book's, and blanks sort last.
- "Not tonight" on an overdue line saves the day, unless it has a later one, and moves the mark on.
  The line stays, and says why. Tonight's list goes by the day that each site is really back.
- U doesn't take back "Not tonight", since it isn't an entry. A line with a move counts as visited.
- A retry that's put off is said to be due when the site is back. The Sites table, and the time to
  keep within every gap, take no notice of putting off.
- A double click on a button of a dialog, a menu or a toast does what one click does, and nothing to
  what's behind it. That's only tested.
- Trying the sample leaves your aim alone.
- Updates are taken to come at random at a steady rate, starting from a loose guess of once a month.
  A site that changes its habits is judged by its whole record, and past days are charted with
  today's estimates.
- A move ends a run of failures, and is that evening's visit. If you then log Failed, the new
  address starts on its first strike.
- A finding for the very day that a site was last read is measured from that, so it has no days in
  it and leaves the pace alone. "Last read" ends a run of failures, as any sight of a site does, and
  is included where the page counts a site's visits.
- An unreachable site waits for its retry, even past the maximum gap, or it would head every round.
- A site has one finding a day, so logging another corrects it. The day turns at 4 a.m.
- If you press a key before the page has drawn the new day, it acts on the site that you saw marked,
  and Undo and U leave the day before alone. A move is for the day on which you press "Log the
  move". An earlier day that you chose on a site's page stays chosen when the day turns.
- A backup that breaks a rule is refused whole and not mended, since only you know which site or
  finding is right. The refusal names the sites.
- A restore also erases any saved sites that can't be read, as its question says. It only says that
  the book has been restored once the sites and the settings are saved. That's only tested.
- Pressing a finding that the day already has, if this tab didn't just log it, is a step of its own,
  so one Undo leaves it there. With no step left, Undo takes out the day's latest entry.
- If another tab has logged a different finding for the day since yours, Undo says so and changes
  nothing. A second Undo takes that finding out.
- "Put it back" is refused even if the day's new finding is the same as the struck one.
- Undo doesn't put back a site whose address has been taken, or that's in the book again. It offers
  to try again for five minutes, so that you can remove the other first.
- Addresses are the same if they differ only in http or https, "www.", a closing slash, a #part, the
  host's capitals or its usual port. A host with accents has to be given in its xn-- form.
- The forecast takes it that a site that won't load stays that way.

## Limits

- Two tabs that save one site in the same moment can lose the earlier change, without a word.
- A failure or a move that's dated before its site was added can lower the chart, since the site
  counts from its first entry.
- The mark isn't saved, so a reload puts it on the first site that you haven't visited. It goes back
  to the first line when the day turns.
- "Remove the sample" doesn't ask, even about a sample site that you've edited.
- A gone site stays gone after Edit mends its address, or after a move that's dated before its
  failures.
- A long-quiet site that wakes up is slow to be noticed.
- If a restore can't be saved, the tab still shows the backup, and saves it with your next change if
  there's room by then. It may still replace the settings.
- A version of the page from before "last read" can't read a site or a backup that has that entry.
  One from before the aim ignores the three settings, and drops them from whatever it saves. One
  from before "Not tonight" does the same with the day that a site is put off until.
- The Sites table fits from 820 pixels up, and on a tablet it cuts long addresses short. Between
  that and a phone's cards, it may still scroll sideways.

## Stet's parts

The page uses the starter's look, data_table, dialog, menus, toasts, tooltips, shortcuts, uploads
and icons. Stet has no part for charts, so those are SVG. These were left:

- **tabs**, since each screen has its own address, and the chart's periods share one panel.
- **combobox**, since the table searches. The four outcomes and the two aims aren't in menus, since
  they should take one press.
- **extra/undo**, which puts back a whole document and could erase another tab's visits. Each Undo
  here reverses just its own change.
