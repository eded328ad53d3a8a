# Notes

## Rules that must always hold
1. A minute without service counts once, however many reports cover it.
2. My bundle ends up with at least the usable minutes that it was sold with, even if another outage
   hits its extension.
3. A daytime outage may delay a night bundle, but never gives it another usable minute. However it's
   delayed, its restored allowances never exceed its lost minutes divided by a night's minutes,
   rounded up.
4. A queued bundle starts just when the one ahead of it ends, and loses nothing by waiting.
5. However reports are added, shortened or withdrawn, my bundle never ends earlier than it was sold
   to, or than the last run told me. Except to keep that expiry, it's extended no further than its
   minutes need.
6. Every added day on which I have service comes with my daily allowance, and no day gets two.
7. Each of my purchases comes out exactly once, in its place in its queue, extended by my own town's
   outages. What it's called never changes its times or allowances.
8. My notice names each bundle that changed, with its whole expiry. With `--sms`, no text is longer
   than 160 characters, and a notice that already fits is left word for word. That option never changes
   my times or allowances, or whether I'm texted.
9. Every customer's town either has an outage row or is named in exactly one warning.
10. Applying each run's changes in turn leaves exactly the latest expiries and allowances, with nothing
    credited twice or missed.
11. The two tables that one run printed, unaltered, are never refused for an allowance that doesn't fit,
    for a line break in a cell, or as cut short. Given them and the same input, a run has no changes,
    and texts nobody.
12. No row of a file is ever hidden inside another.

## Other rules
These are the ones that neither SPEC.md nor README.md gives.

### Times and allowances
- An outage or a bundle includes its first minute, and not the minute at which it ends.
- A bundle's lost minutes don't include its wait in a queue, or an outage in the spare part of a
  midnight bundle's last day.
- A night bundle of N nights that starts at 23:00 has the hour that it missed on one more night, and so
  ends at 23:00. If `--night` has the same time twice, night bundles work all day.
- A queue waits through the day for a night bundle whose extension reaches into the next night.
  Neither bundle works on the day between.
- A midnight bundle's allowance renews at midnight, and any other's every 24 hours from its new start.
  The allowances that were sold belong to its first days, and move with it. So a delay can change how
  many days are added, and a rerun can take an allowance back.

### The last run
- A night bundle keeps its extension even if its outage turns out to have ended by dusk. Those minutes
  come from what it was told (rule 5), and not from a daytime outage (rule 3).
- A bundle that would now end at just the time that it was told has its present lost minutes, and those
  alone aren't a change.
- If the bundle ahead has no row in the last run, a bundle may start earlier than it was told, and still
  keeps its expiry. With no delay left and no lost minutes, its notice says "now lasts until".
- A row is malformed if it has a negative count, an `mb` of 0, or a period that doesn't end after it
  starts. Tables with just their headers are still a last run.
- A table's final line break has to be an LF, so an empty table counts as cut short, and so does one
  that ends with a lone CR. One that's cut inside a character isn't UTF-8, and exits with 2.

### Reading the files
- Columns may come in any order, and extra ones are ignored. A file with no header, or with two
  columns of the same name, is refused.
- A time with seconds or a zone, or 24:00, is refused.
- An outage ends at least a minute after its start, so a blank end is refused if the outage starts at
  or after `--down-until`. It's compared with the finished rows only once every row is good by itself.
- Towns match whatever their case, extra spaces or invisible characters, but accents and punctuation
  count.
- Customers, names and ids match by their exact text, less any spaces and tabs around it. A customer
  with an invisible character, a doubled space or a space such as a no-break one is refused.
- A customer has one town. Only one bundle may be directly behind another, and a queue can't be a
  circle. Rows may come in any order. An error message calls a bundle by its id.

### What's printed
- Customers come out in the order that they first appear, and each one's queues in the order of the
  rows that start them.
- Every customer gets a notice in the report, even if nothing changed, and in the notices table if
  there's no last run. It names only the bundles whose start or expiry has moved since the sale.
- A notice calls a midnight expiry "the end of" the day before. A date has its year, unless that's the
  year in which the customer's first bundle started.
- A promo whose own name is `Surf1 #2` is written as it is, so in a notice it reads the same as that
  customer's second `Surf1`. The report and the other tables tell them apart.
- With `--sms`, a full stop in a name, as in `Sto. Tomas`, doesn't end a sentence. The opening "No outage
  in …" is never left out. "Repairs are still going on." closes the last text if there's room, and
  never gets a text of its own.
- A name that `--sms` sends in pieces starts a text of its own, and may break inside a word or its
  number. No text begins or ends with a space, even a no-break one.
- The warning of a town with no outages never quotes its name, and has no commas in its count. The
  warning of a town with no customers quotes a name that isn't one plain word.
