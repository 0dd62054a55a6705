# Small Web Visiting Book

A log of visits to personal websites, for someone who keeps a search index by hand. It learns how
often each site changes, plans a round that fits the evening, and charts how fresh the index
probably is. It has no server, and never contacts the sites: you visit them, and it keeps the book.

It's written in Stet, whose pages are experimental. It has only been tried in Chromium.

## Using it

    stet run --watch    # serves it at http://127.0.0.1:8080, and needs Node 22.15 or later
    stet release        # writes the site to site/dist

Paste in your addresses with **Add sites**, or press **Try a sample book**.

- **Tonight** is the round. Open each site, and press Changed, Same, Moved or Failed, or use the
  keys O, C, S, M and F. Each house is a site, and its lit windows are the chance of something new.
- **Sites** lists them all. A site's own page has its pace, its visits and its old addresses, and
  there you can log a visit for an earlier day or strike one out.
- **Freshness** charts the index, and the next two weeks with and without your rounds.
- **Guide & backup** explains the reasoning. The book is only in your browser, so download a copy.

A host has to serve index.html for any path that isn't a file, such as /sites.

## The rules

The rules are in site/src/rules. No claim covers what a view draws or which rule a button calls, so
page tests check that. The proofs are about calls that return.

**A failed visit is never evidence that a site is unchanged.**
- Proved: two histories that differ only in their failed visits get the same estimate. The day that
  a site was last seen is never that of a failure alone, and its gap runs from that day.
- Only tested: a failure doesn't lift the freshness chart.

**A site is called gone only after repeated failures over weeks.**
- Proved: it takes four failures, each a week or more after the one before, with no visit since the
  first on which the site loaded. A retry is due from one to seven days after the latest failure.
- Only tested: four such failures are enough, and the waits go 1, 2, 4 and then 7 days.

**A move keeps the whole history.**
- Proved: logging a move adds one entry and keeps all the others. Logging anything else never
  erases a move, or an entry for another day.
- Only tested: the estimate survives a move, and the site's link follows it.

**Sites past the maximum gap come first, in a round that fits the evening.**
- Proved: a site that's past the gap is overdue, unless it's gone or waiting for a retry. Overdue
  sites come before all others, and one is left out only if it doesn't fit beside the other overdue
  sites and the visits already made. The round is no longer than the evening, unless those visits
  have overrun it. A site that's worth a visit is only left out for lack of time, and you're never
  sent to one that's gone or waiting.
- Only tested: which sites are worth a visit, the order within each group, that no site is listed
  twice, and that the round keeps its order as you work through it.

**The estimate allows for updates that hide between visits.** This is only tested, against figures
that were worked out separately, and on simulated sites whose true rate is known. The freshness
chart and its forecast are only tested too.

It's also proved, by Stet's experimental claims on pages, that a backup is only restored after a yes.

## Where the brief was silent

The first is the one that the owner may want otherwise.

- An unreachable site waits for its retry even if it's past the maximum gap, or it would head every
  round. The wait is at most a week, and the gap at least a week. A gone site is in no round.
- "Most promising" is the best chance of a change for each minute. Under one in ten isn't worth a
  visit, and a site that was never seen counts as certain.
- Updates are taken to come at random at a steady rate, starting from a loose guess of once a month.
  A site that changes its habits is judged by its whole record, and past days are charted with
  today's estimates.
- A move counts as seeing the site, but as neither changed nor the same unless you log that too.
- A site has one finding a day, so logging another corrects it. The day turns at 4 a.m.
- The forecast takes it that a site that won't load stays that way.

## Stet's parts

The page uses the starter's look, data_table, dialog, toasts, tooltips, shortcuts, uploads and
icons. Stet has no part for charts, so those are SVG. These were left:

- **tabs**, since each screen has its own address, and the chart's periods share one panel.
- **menus** and **combobox**, since the four outcomes should take one press, and the table searches.
- **extra/undo**, which puts back a whole document and could erase another tab's visits. Each Undo
  here reverses just its own change.
