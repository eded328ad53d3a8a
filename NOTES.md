# Notes

## Open questions about the spec
The spec is a brief, so these were decided here. Each changes what a customer gets.

- **Does an extended midnight bundle still end at a midnight?** Yes. It runs to the first midnight
  by which it has had its minutes, so a short outage, or a delay in its queue, can add a whole day.
- **How much allowance is restored?** A full daily allowance for each day that the extension adds
  and that has any service, however short that day is. There's no usage data, so nothing is prorated.
- **When is night?** 22:00 to 06:00, unless `--night` says otherwise.
- **Does a bundle behind a night bundle wait through the day?** Yes. If the night bundle's extension
  reaches into the next night, the queue waits for it, and neither bundle works on the day between.
- **May a rerun take back a restored allowance?** It can, though never an expiry. A queued midnight
  bundle that's delayed by 2 hours gets an added day, and one that's delayed by 24 needs none. To
  keep what was granted, the command would have to read its earlier results.
- **How short is a short notice?** It has a sentence for each changed bundle, and no limit. With two
  bundles it can pass the 160 characters of one SMS. The alternative is to give only the expiries.

## Rules that must always hold
1. A minute without service counts once, however many reports cover it.
2. My bundle ends up with at least the usable minutes that it was sold with, even if another outage
   hits its extension.
3. A daytime outage may delay a night bundle, but never gives it another usable minute. However it's
   delayed, its restored allowances never exceed its lost minutes divided by a night's minutes,
   rounded up.
4. A queued bundle starts just when the one ahead of it ends, and loses nothing by waiting.
5. My bundle never ends earlier than I was told, even in a rerun with more reports, and is extended
   no further than its minutes need.
6. Every added day on which I have service comes with my daily allowance, and no day gets two.
7. Each of my purchases comes out exactly once, in its place in its queue, extended by my own town's
   outages. What it's called never changes its times or allowances. My notice names each one that
   changed.
8. Every customer's town either has an outage row or is named in exactly one warning.

## Other rules
- An outage or a bundle includes its first minute, and not the minute at which it ends.
- A night bundle of N nights is sold with N whole nights' minutes. One that starts at 23:00 has the
  hour that it missed on one more night, and so ends at 23:00.
- A bundle's lost minutes are counted from its new start until it has had its sold minutes. Waiting
  in a queue isn't a loss, and nor is an outage in the spare part of a midnight bundle's last day.
- A midnight bundle's allowance renews at midnight, and any other's every 24 hours from its start.
  The allowances that were sold belong to its first days, and move with it if it's delayed.
- Towns match whatever their case, extra spaces or invisible characters, but accents and punctuation
  count. Two towns with the same name need something to tell them apart, such as the province.
- Customers, names and ids match by their exact text, less any spaces and tabs around it. A customer
  with an invisible character, a doubled space or a space such as a no-break one is refused.
- An outage needs an end, at least a minute after its start. A time with seconds or a zone, or 24:00,
  is refused.
- If `--night` has the same time twice, night bundles work all day.
- Columns may come in any order, and extra ones are ignored. A file with no header, or with two
  columns of the same name, is refused. So is a cell of several lines with as many commas as a row
  has, since stray quotes may have hidden rows in it.
- A customer has one town. Only one bundle may be directly behind another, and a queue can't be a
  circle. Rows may come in any order. An error message calls a bundle by its id.
- Customers come out in the order that they first appear, and each one's queues in the order of the
  rows that start them.
- Every customer gets one notice, even if nothing changed. It names only the bundles whose start or
  expiry moved, and calls a midnight expiry "the end of" the day before. A date has its year, unless
  that's the year in which the customer's first bundle started.
