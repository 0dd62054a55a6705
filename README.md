# Small Web Visiting Book

This page is for someone who keeps a search index by hand. You visit personal websites and log what
you found. It learns how often each site changes, plans a round that fits your evening, and charts
how fresh your index probably is. It has no server, and never contacts the sites.

It's written in Stet, whose pages are experimental, and it has only been tried in Chromium.

## A first round

Start the page, which needs Node 22.15 or later, and open http://127.0.0.1:8080.

    stet run --watch

1. Press **Add sites**, paste these lines, and press **Add 3 sites**.

       https://moss.example Moss and Fern
       ann.example Ann
       tilde.example/~bo Bo

   The round is Ann, Bo, and Moss and Fern, under "3 visits to go, about 9 minutes". Each line says
   "Never seen · worth 30.0 days · 3 min". Ann's is highlighted: it has *the mark*, so the keys act
   on it. The key O would open the site, but these three are made up.

2. Press **C** for Changed, **S** for Same and **F** for Failed. Each logs the marked site and moves
   the mark on. The page then says "That’s the round done", "67% of your index is probably fresh"
   and "1 site has changed or moved." It lists Moss and Fern with "Retry due tomorrow".

3. Press **U** to undo the last of those. Moss and Fern has the mark again, under "1 visit to go,
   about 3 minutes".

To see a fuller book, start with **Try a sample book**. There are four screens:

- **Tonight** is the round. Each house is a site, and its lit windows are the chance of a change.
- **Sites** lists them all. A site's own page has its pace, its visits and its old addresses, and
  there you can log a visit for an earlier day.
- **Freshness** charts the index, and the next two weeks with and without your rounds.
- **Guide & backup** explains the reasoning. The book is only in your browser, so download a copy.

To publish the page, run `stet release`, which writes it to site/dist. The host has to serve
index.html for any path that isn't a file, such as /sites.

## What is proved, and what is only tested

The compiler proves the rules that matter most, for every input: what counts as evidence of a
change, when a site is gone, what a move keeps, and what goes into the round. The estimate's
arithmetic, the reading of pasted lists, the keys and the mark are only tested.

Each subject below says just what is **proved**. Its other rules are at most tested, and its
**limits** are things that the page doesn't do well. A proof covers every answer that a rule gives,
but doesn't promise that it always gives one. The code that joins the rules is only tested: what
the page draws and saves, which rule a button calls, and that each rule is given your sites, your
settings and today's date. A proof marked † rests on Stet's experimental claims on pages.

## The rules

An *entry* is a line of a site's history: a move, the day it was last read, or a *finding*, which is
Changed, Same or Failed. A site is *seen* on a day with Changed, Same or "last read".

### Adding sites

A pasted list is read a line at a time. No guess is always right, so look at the preview.

- If just one word begins with http:// or https://, that's the address, and the rest is the name.
  So `a.example https://b.example` is one site, named "a.example".
- Otherwise a line of nothing but addresses is several sites, so `Node.js moss.example` is two. If
  it has other words, and two could be the address, as in `Node.js notes moss.example`, it's left
  for you to mend.
- A line is also left if its address has a comma inside it, as a CSV file's lines do. Put a space
  after the comma, or write it as %2C. Edit and Moved take such addresses as they are.
- The first word is dropped if it's just -, * or •, or digits and then a full stop or a closing
  round bracket. So is a lone - beside the address. A name that begins "1984." loses that, and
  other marks, such as "a)", "(1)" or a longer dash, stay in the name.

You can give the day that you last read the sites. That entry counts among a site's visits, and can
be struck out but not undone.

**Proved:** Adding a site logs no visit, and the day last read is when it was last seen. Nothing
that you log replaces that entry, and it takes no time from the evening. A site that was last read
today is in the round only if you log a visit too.

### The day

The day turns at 4 a.m., and the page shows a new day within two seconds. What you log or put off
goes by the real day at that press, which for a move is "Log the move". An earlier day that you
chose on a site's page stays chosen. If you press a key before the new day is drawn, it acts on the
site that you saw marked, and Undo leaves the day before alone.

**Proved:** The clock is read at each press that logs a visit or puts a site off.† That this reading
is the one that's used is only tested.

### The keys and the mark

O opens the marked site, and C, S, M and F log it as Changed, Same, Moved or Failed. U is Undo, N is
"Not tonight", and J and K go to the next site and the one before. The keys work anywhere on
Tonight, unless you're in a text field or a dialog is open.

After Moved, the mark stays on that site until you log a finding or turn to another. A double click
on a button of a dialog, a menu or a toast does what one click does, and nothing to what's behind.

**Limits:** The mark isn't saved, so a reload puts it on the first site that you haven't visited. It
goes back to the first line when the day turns.

### Findings, moves and edits

A site has one finding a day, so logging another corrects it. A finding adds no other entry. A move
counts as that evening's visit, and the site's link goes to its new address. An edit keeps what
another tab has changed in the other fields.

No two sites share an address, past or present. Addresses are the same if they differ only in http
or https, "www.", a closing slash, a #part, the host's capitals or its usual port. A host with
accents has to be given in its xn-- form.

**Proved:**
- Logging a move adds one entry and keeps all the others. A site's address is that of its latest
  move, and editing a site keeps its history.
- No change to a site loses an entry, but for one that's struck out or undone, or a finding that's
  corrected on its own day.
- No change gives a site another's address, or a second finding on a day. A site that's added, or
  put back after Remove, is refused just when it clashes with another. No site is saved without
  these checks.†

**Limits:** A move that a wrong clock has dated after today already sets the address. Each tab
checks the book as it has it, so two that save in the same moment can clash, or lose the earlier
change to a site without a word.

### Undo and striking out

Undo takes back a day's latest entry. If that was a finding which replaced another, the earlier one
comes back, and more Undos step further back. Each site and day has its own steps.

- The same finding twice is one step. But pressing a finding that the day already has, if this tab
  didn't just log it, is a step of its own, so one Undo leaves it there.
- A reload or a restore forgets the steps. With none left, Undo just takes the entry out.
- If another tab has logged a different finding for the day since yours, Undo says so and changes
  nothing. A second Undo takes that finding out.

On a site's page you can strike out any entry, which gives no earlier finding back. "Put it back"
returns the entry to just where it was.

**Proved:**
- Undo straight after a finding that differs from your last for that day leaves the whole site as it
  was, in the same order, and leaves the earlier steps as they were.
- Striking out takes away just the chosen entry. "Put it back" loses none, and is refused for a
  finding whose day has one by then, even one that's alike.

**Limits:** On a day that an old book has several findings for, Undo gives back only the last.

### How often a site changes

Updates are taken to come at random at a steady rate, starting from a loose guess of once a month.
The estimate allows for updates that hide between visits. It's only tested, against figures that
were worked out separately, a plain formula for the likeliest rate, and simulated sites whose true
rate is known. The formulas for a chance of a change and a visit's worth are only tested too. That a
chance is between 0 and 1, and a worth isn't negative, is checked at run time.

**Proved:**
- Each span of days that the estimate is given runs from one sight of the site to the next, and
  counts as unchanged only if it ends in Same. None ends on the day that a site was last read, so a
  finding for that very day leaves the pace alone.
- Adding moves and failed visits, on any days and in any order, changes neither the estimate, nor
  the days since the site was seen, nor its chance of a change, nor what a visit is worth. But a
  failure that's logged over the same day's Changed or Same corrects it, so that day is then unseen.

**Limits:** A site is judged by its whole record, so a long-quiet site that wakes up is slow to be
noticed.

### Sites that won't load

Such a site waits for its retry, even past its maximum gap, or it would head every round. A move or
any sight of the site ends a run of failures, so Failed after a move is the new address's first
strike.

**Proved:** The wait for a retry is a day longer than the outage has lasted, up to a week. A site is
gone just when it has four failures, each a week or more after the one before, with nothing but
failures since the first. That holds in the round and on its page.

**Limits:** A gone site stays gone after Edit mends its address, or after a move that's dated before
its failures.

### The round

A site is *promising* if it loads and has at least a one in ten chance of a change, whatever the aim
or its importance. One that was never seen counts as certain. The round keeps its order as you work
through it.

**Proved,** of tonight's round:
- It fits in the evening, unless the visits already made have overrun it.
- A site is *overdue* just when it's past its own gap, or the book's if it has none, and is neither
  gone nor waiting for a retry. Overdue sites come first, most days past the gap at the top, and no
  aim, importance or putting off changes that. One is left out only if it doesn't fit beside the
  other overdue sites and the visits already made.
- Retries that are due come next, and then promising sites, each by score × weight ÷ minutes, with
  scores to nine decimal places. They're only left out for lack of time, or because they're put off.
- An overdue site is never left out to make time for one that's less overdue, nor a retry for a
  promising site. You're sent to no other site, and to none twice.
- A tie goes to the more important site. That the last tie goes by name, without regard to capitals,
  is only tested.

### The aim, importance and gaps

These three settings are saved with the book and its backups, and a bad one is refused, whether it's
typed or in a backup.

- **The aim** is beside the evening's length, and gives the score. "Keep the index fresh", on which
  every book starts, scores a site by a visit's worth in days: (chance of a change × days between
  changes) − (chance of no change × days unseen), or 30 if it was never seen. "Find changes" scores
  it by its chance. Trying the sample leaves your aim alone.
- **Importance** gives the weight: 3 for Favorite, 1 for Ordinary and ⅓ for Minor.
- **A site's own gap,** of 7 to 365 days, takes the place of the book's maximum gap. The Sites table
  leaves it blank for a site that has none, and blanks sort last.

Edit sets a site's importance and gap. The table sets either for just the selected rows, and then
clears the selection. Its Undo is offered for five minutes, or until a reload. That gives back the
earlier value even if the field has been set again or restored since, and passes over a removed
site.

**Proved:**
- No importance or gap changes a site's history, pace, chance of a change or worth. The aim isn't
  passed to the code that works those out.
- The table's change to a site sets just the one field, and its Undo gives that field its earlier
  value and keeps all the rest.
- Making one site more important never drops it from tonight's round, or moves it later. But of
  several that are raised at once, one can overtake another and take its time.

### Putting a site off

"Not tonight" puts a line off until tomorrow, and the mark goes to the next site. It isn't offered
once the line has a finding or a move, and U doesn't take it back. "Put off until", on a site's
page, replaces any earlier day. "Bring back", there or on Tonight, ends it at once.

- The site's minutes go to the next sites that fit, in the forecast's rounds too. Its retry is said
  to be due when it's back. The Sites table and the time to keep within every gap take no notice.
- An overdue line stays, and says why. "Not tonight" still moves the mark on, and saves the day
  unless the site has a later one.
- You can still log a visit on the site's page, and today's shows in the round.
- Its page gives the day. Tonight lists such sites by the day they're really back, and then by name.
- The day is saved with the site and is in backups, which aren't held to the 90 days below.

**Proved:**
- "Put off until" takes every day from tomorrow to 90 days ahead, and no other. No visit, move, edit
  or setting changes the day.
- Putting off or bringing back sets just that day. It changes neither the site's history, pace,
  strikes, chance or worth, nor the index's freshness today or on any day before.
- A site that's put off is in the round only if it's overdue or was visited that day. From the
  chosen day on, it's judged as usual. If it will be overdue sooner, the day that's worked out for
  that is right, so long as nothing more is logged.

### The chart and the forecast

The chart counts each site from its first day until it's called gone, with its own visits and
today's estimate of its pace. The forecast takes it that a site that won't load stays that way. Its
figures are only tested, as are its rounds' keeping the rules above, and the time that it takes to
keep within every gap.

**Proved:**
- Each point on the chart is the average over that day's sites, by today's weights. No site is
  dropped before it's called gone.
- Moves and failures never lift the chart, unless they change which sites are gone by that day. That
  doesn't cover the forecast "with your rounds", since they change which sites those rounds visit.
- The forecast takes no credit for giving up on a site: on every day, both of its lines are the
  weighted average over just the sites that aren't gone today.

**Limits:** A failure or a move that's dated before its site was added can lower the chart, since
the site counts from its first entry.

### Removing sites

Removing can be undone for ten seconds, which brings each site back whole. A site isn't put back if
its address has been taken, or it's in the book again. The page then offers to try again for five
minutes, so that you can remove the other first.

**Proved:** A site that has entries is only removed after a yes, unless it came with the sample.†

**Limits:** "Remove the sample" doesn't ask, even about a sample site that you've edited.

### Backups and saved books

A backup that breaks a rule is refused whole, with the sites named, since only you know which is
right. A saved book that breaks one stays readable as it is, and the page says what to mend. Old
books and backups open with their Same entries as they are, and with nothing put off.

A restore also erases any saved sites that can't be read, as its question says. It only says that
the book has been restored once the sites and the settings are saved.

**Proved:**
- A backup is only restored after a yes.†
- A backup that can be read is refused just when two sites share an address, a site has two findings
  on a day, or an id is bad or repeated. The same check finds any shared address or second finding
  in a saved book.

**Limits:** A restore that can't be saved may still replace the settings. The tab still shows the
backup, and saves it with your next change if there's room by then. A version of the page that's too
old to have "last read" can't read a site or a backup with that entry. One without the three
settings, or without putting off, ignores them and drops them from whatever it saves.

## The code

The rules are in site/src/rules, each with its claims. Where there are many, specs/ has what they
mean and lemmas/ has why they hold. In site/src, book.stet keeps the book, presses.stet says what
each key and button does, and screens/ and parts/ draw the page. `stet prove` proves the claims, and
`stet test` runs the tests, one of which is the first round above.

The page uses the starter's look, data_table, dialog, menus, toasts, tooltips, shortcuts, uploads
and icons. The Sites table fits from 820 pixels up, and on a tablet it cuts long addresses short.
Between that and a phone's cards, it may scroll sideways. Stet has no part for charts, so those are
SVG. These parts were left:

- **tabs**, since each screen has its own address, and the chart's periods share one panel.
- **combobox**, since the table searches. The four outcomes and the two aims aren't in menus, since
  they should take one press.
- **extra/undo**, which puts back a whole document and could erase another tab's visits. Each Undo
  here reverses just its own change.
