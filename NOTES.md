# Notes

## Open questions about the spec
None.

## Rules that must always hold
1. A minute without service counts once, however many reports cover it.
2. My bundle ends up with at least the usable minutes that it was sold with, even if another outage
   hits its extension.
3. A daytime outage may delay a night bundle, but never gives it another usable minute. However it's
   delayed, its restored allowances never exceed its lost minutes divided by a night's minutes,
   rounded up.
4. A queued bundle starts just when the one ahead of it ends, and loses nothing by waiting.
5. However reports are added, shortened or withdrawn, my bundle never ends earlier than it was sold
   to, or than the last run told me. Except to keep that expiry, it's extended no further than its
   minutes need.
6. Every added day on which I have service comes with my daily allowance, and no day gets two.
7. Each of my purchases comes out exactly once, in its place in its queue, extended by my own town's
   outages. What it's called never changes its times or allowances. My notice names each one that
   changed.
8. Every customer's town either has an outage row or is named in exactly one warning.
9. Applying each run's changes in turn leaves exactly the latest expiries and allowances, with nothing
   credited twice or missed.
10. A run that's given the same input and its own tables has no changes, and texts nobody.
11. With `--sms`, no text that's sent to me is longer than 160 characters, and a notice that already
    fits is left word for word. I'm sent the whole expiry of each bundle that changed.
12. `--sms` never changes my times or allowances, or whether I'm texted.
13. The two tables that one run printed, unaltered, are never refused for an allowance that doesn't fit,
    for a line break in a cell, or as cut short.
14. No row of a file is ever hidden inside another.

## Other rules
- A midnight bundle ends at a midnight: the first by which it has had its minutes. So a short outage,
  or a delay in its queue, can add a whole day.
- Allowances are whole. Each added day that has any service gets a full one, however short it is.
  Added days are counted from the bundle's new start, so a delay can change how many there are.
- Night is 22:00 to 06:00, unless `--night` says otherwise.
- A queue waits through the day for a night bundle whose extension reaches into the next night.
  Neither bundle works on the day between.
- A rerun can take back a restored allowance. If a delay moves an added day, or `daily_mb` is
  corrected, the old allowance is canceled and a new one granted.
- A night bundle keeps its extension even if its outage turns out to have ended by dusk. Those minutes
  come from what it was told (rule 5), and not from a daytime outage (rule 3).
- If keeping a night bundle's expiry would give it more allowances than rule 3 allows, the run is
  refused, with that expiry row's line.
- A bundle keeps the last run's lost minutes only along with its expiry. One that would now end at
  just that time has its present lost minutes, and those alone aren't a change.
- If the bundle ahead has no row in the last run, a bundle may start earlier than it was told, and still
  keeps its expiry. With no delay left and no lost minutes, its notice says "now lasts until".
- A row of the last run is malformed if it has a negative count, an `mb` of 0, or a period that doesn't
  end after it starts. Tables with just their headers are still a last run.
- A table of the last run has to end with an LF, so an empty one counts as cut short, and so does one
  that ends with a lone CR. One that's cut inside a character isn't UTF-8, and exits with 2.
- Without `--sms`, a notice has no limit on its length.
- With `--sms`, a full stop in a name, as in `Sto. Tomas`, doesn't end a sentence. The opening "No outage
  in …" is never left out. "Repairs are still going on." closes the last text if there's room, and
  never gets a text of its own.
- A name that `--sms` sends in pieces starts a text of its own, and may break inside a word or its
  number. No text begins or ends with a space, even a no-break one.
- An outage or a bundle includes its first minute, and not the minute at which it ends.
- A night bundle of N nights is sold with N whole nights' minutes. One that starts at 23:00 has the
  hour that it missed on one more night, and so ends at 23:00.
- A bundle's lost minutes are counted from its new start until it has had its sold minutes. Waiting
  in a queue isn't a loss, and nor is an outage in the spare part of a midnight bundle's last day.
- A midnight bundle's allowance renews at midnight, and any other's every 24 hours from its start.
  The allowances that were sold belong to its first days, and move with it if it's delayed.
- Towns match whatever their case, extra spaces or invisible characters, but accents and punctuation
  count. Two towns with the same name need something to tell them apart, such as the province.
- The warning of a town with no outages never quotes its name, and has no commas in its count. The
  warning of a town with no customers quotes a name that isn't one plain word.
- Customers, names and ids match by their exact text, less any spaces and tabs around it. A customer
  with an invisible character, a doubled space or a space such as a no-break one is refused.
- An outage ends at least a minute after its start, so a blank end is refused if the outage starts at
  or after `--down-until`. A time with seconds or a zone, or 24:00, is refused.
- A blank end is compared with the finished rows only once every row of the outages is good by itself.
  So without `--down-until`, it's refused just for being blank.
- If `--night` has the same time twice, night bundles work all day.
- Columns may come in any order, and extra ones are ignored. A file with no header, or with two
  columns of the same name, is refused.
- A customer has one town. Only one bundle may be directly behind another, and a queue can't be a
  circle. Rows may come in any order. An error message calls a bundle by its id.
- Customers come out in the order that they first appear, and each one's queues in the order of the
  rows that start them.
- Every customer gets one notice in the report, even if nothing changed, and one in the notices table
  if there's no last run. With `--sms`, it may take several texts. It names only the bundles whose start
  or expiry has moved since the sale, and calls a midnight expiry "the end of" the day before. A date
  has its year, unless that's the year in which the customer's first bundle started.
- A promo whose own name is `Surf1 #2` is written as it is, so in a notice it reads the same as that
  customer's second `Surf1`. The report and the other tables tell them apart.
