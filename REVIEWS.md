# Reviews

## 2027-01-09, at d5d0cd8

I tried the built page in Chromium, at widths from 320 to 1,366 pixels: most of the ticket's cases,
double clicks and taps, held and modified keys, correcting and undoing entries, odd pasted lists,
backups that were cut short or had far-off dates, full storage, two tabs, a frozen tab, a clock that
jumps, and 3,000 sites with 100 visits each, where no screen or key took over a second.

In the cases below, it's the evening of March 1, 2027, and Ada, Busy and Cy are the ticket's sites.

### Bug

**For up to a minute after the computer wakes on a later day, visits are logged for the earlier day,
and replace that day's findings.**
- Input: with Ada, Busy and Cy, log Changed for Cy. Leave the tab open, and wake the computer on the
  evening of March 2. Within a minute, open Cy's page and press Same. I stood in for the sleep by
  moving the page's clock on 24 hours and leaving its timers alone. I didn't suspend a real machine.
- Right answer: Cy has Changed for March 1 and Same for March 2. README.md says that the day turns
  at 4 a.m., and a finding only corrects one from the same day.
- What it did: Cy has Same for March 1 and nothing for March 2. The Changed is gone without a word,
  and the page says "No change seen". Tonight went on showing March 1 and its round for 59 seconds,
  and events for the tab's focus and visibility didn't end that. In another run, C on the round
  logged Ada for March 1, and N put Cy off until March 2, so it was back in the round that evening.

### For the owner to decide

README.md names these, or an owner could have wanted them. I saw each one, and each could hurt.

1. **Putting off doesn't hold once a site is overdue,** which is README.md's open question. With the
   usual 45-day gap, Cy put off until May 1 is back at the top on March 27, so the ticket's "back in
   May" takes a longer own gap too. N on an overdue line frees no minutes. After the other visits
   the mark returns to it and the heading says "1 visit to go", so logging Same is again the easy
   way to be rid of it. The page does say why it stays.
2. **A day's finding that's replaced can't be had back.** Log Changed for Cy, then a move, then
   Failed for the new address: the Changed is gone, and Cy was last seen on February 9. Or choose
   February 26 on Busy's page, press Same by mistake, and press Undo: that day now has no entry.
3. **"Remove the sample" doesn't ask,** even about a sample site that you've given a real address
   and logged a visit for. It goes with the rest, and there's only the ten seconds' Undo.
4. **Some pasted lines give a wrong site.** `https://moss.example/,Moss and Fern`, as in a CSV file,
   adds "and Fern" at `https://moss.example/,Moss`. `Node.js https://ann.example` adds two sites,
   one at `https://node.js`. The preview shows only the first four sites of a list.
5. **A restore that can't be saved still replaces the settings.** With storage full, the page says
   that the book couldn't be saved. After a reload it has the old sites and the backup's evening.
6. **Two tabs can lose a visit.** Changed for Cy in one, and "Not tonight" for Cy in another within
   5 ms, left no entry and no warning. One person is unlikely to manage that.
7. **An overdue site that won't load sits out until its retry,** though SPEC.md says that sites past
   the gap come first. One that was last seen 100 days ago, and failed 10 days ago and yesterday,
   isn't in the round.

### What's called proved

In a scratch copy, `stet prove` still passed with all four of these slips, so README.md should call
these things tested. The program as it's committed has none of them.
- Logging Failed also enters "last read" for that day, which counts as seeing the site.
- "Put it back" logs the entry anew, after the day's others, and not where it was.
- The forecast's rounds use a 45-day gap and a 180-minute evening, whatever the settings.
- Tonight's round is planned for 180 minutes, whatever the evening.

## 2027-01-09, at 0ac2c85

I looked where the review above didn't, in the released page in Chromium, with the same date and
sites. On 60 random books, the round, the four figures on Freshness and a past day on the chart all
matched a separate model of the rules. I also tried five time zones, both clock changes, typed
dates, the table's sorting, searching and selection, the CSV file, Back with a dialog open, closing
the tab just after a key, books saved by two older versions, long names on a phone, and adding,
changing, removing and putting back 3,000 sites at once.

### Bugs

**1. A double click on "Log the move" moves the mark, so the next key logs another site, and can
replace its finding.**
- Input: with Ada, Busy and Cy, a 30-minute evening and a window of 1,280 × 800, press C for Cy and
  C for Ada. Press M for Busy, type `new.example`, and double-click "Log the move". Then press S.
- Right answer: Busy has the move and Same, and Ada keeps Changed. README.md says that after Moved,
  the mark stays on that site until you log a finding or turn to another. With one click it does.
- What it did: the mark went to Ada, whose line was behind the button. S replaced Ada's Changed
  with Same without a word, and Busy had no finding. If the line behind hasn't been visited, it gets
  a Same for a site that you never opened. I saw that at 1,366 × 768 and 1,440 × 900 too. A double
  click on the dialog's Cancel also moves the mark.

**2. The round's keys stop working if you click "Tonight" or the book's title while on Tonight.**
- Input: on Tonight, with Ada, Busy and Cy, click "Tonight" in the top bar. Press O, C and S.
- Right answer: Cy opens and is logged as Changed, and Ada as Same. That's what happens when the
  same link is clicked from Sites or Freshness.
- What it did: nothing opened, nothing was logged and nothing was said, though Cy still had the
  mark. Clicking in the round brings the keys back.

### For the owner to decide

README.md names most of these. I saw each one, and none is in the list above.

1. **The mark can jump while you're away reading a site.** Press J and O to open Ada. If the book's
   tab reloads meanwhile, C logs Cy. It also jumps to the first line when the day turns at 4 a.m.
2. **A list with bullets or numbers takes them for names.** `- https://moss.example` adds a site
   called "-", and `1. https://moss.example` one called "1.". The preview shows it, but afterward
   each has to be renamed by hand, or removed and added again.
3. **A site can stay gone at an address that was never tried.** Take one that failed on January 30
   and February 6, 13 and 20. Mend a typing mistake in its address with Edit, or log its move for
   January 25, when it happened. It stays out of the round, and its page says to log a move.
4. **A site that wakes up is slow to be noticed.** After two years of Same each month, and then
   Changed for nine weeks running, it "changes about every 3 months". A week after the last of
   those it's 8% likely changed, and is left out of an empty round.
5. **One failure counts as two weeks of them in the forecast.** With Ada, Busy and Cy, and 30
   minutes, Failed for Cy takes "with your rounds" from 96% to 75%. That screen doesn't say why.
6. **A move that's dated after today sets the address,** though its entry says that it "doesn't
   count yet". A move that you log today is then saved, but the link still goes to the other.
7. **A tab that was left open from before "Not tonight" can drop a put-off day.** Put Cy off in a
   new tab, and log Changed for Cy in the old one: it's no longer put off, and neither tab says so.
8. **Some refusals don't say what's allowed.** A maximum gap of 400, or 90 minutes for a visit, gets
   only "This isn't valid", and neither field gives its range. `https://café.example` gets "try
   starting it with https://".
