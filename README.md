# Storm outage bundle extensions

A command that gives prepaid customers back the time they lost in a storm. It reads outages by town
and bundles as they were sold, and prints new expiry times, restored daily allowances and a short
notice for each customer.

    stet build
    tmp/main example/outages.csv example/bundles.csv
    tmp/main example/outages.csv example/bundles.csv --night 00:00-05:00 --csv notices

The first run prints [example/report.txt](example/report.txt), which has entries like this:

    09170000002, Virac
      Owl2: lost 2h 30m
        was  2026-11-01 20:00 to 2026-11-03 06:00
        now  2026-11-01 20:00 to 2026-11-04 00:30
        plus 2048 MB for 2026-11-03 20:00 to 2026-11-04 00:30
      Notice: Sorry for the outage in Virac. Owl2 gets 2h 30m back and lasts until 4 Nov 00:30, with 2048 MB a day for 1 extra day.

`--csv expiries`, `--csv allowances` or `--csv notices` prints one table instead. The tables are for
other programs, so names aren't escaped for a spreadsheet. `--night` sets when night bundles work,
which is 22:00-06:00 by default.

It exits with 1 for a mistake in a file's rows, 2 for a wrong option or a file that can't be read as
UTF-8, 3 if output was lost, and 141 if a pipe's reader has gone. After a mistake it prints no
results.

A town that's in just one file may be misspelled. So it warns, on standard error, of each town that
has outages but no customers, and then of each that has customers but no outages. That also lists
the towns that the storm missed. Warnings don't change the results or the exit code.

    extend-bundles: warning: Virak has 1 customer but no outages

## Input
Both files are CSV with a header. Times are Philippine time, to the minute: `2026-11-01 18:30`.
The outages have `town`, `start` and `end`, and may overlap or end in the future. A row that's longer
than 180 days is refused, since its year may be mistyped, so enter a longer outage as several rows.
The bundles have these columns:

| Column | Holds |
|-|-|
| `customer`, `town` | who has the bundle, and where |
| `bundle` | its name |
| `kind`, `length` | `hours`: it lasts that many hours. `midnight`: it lasts until that many midnights have come. `night`: it works only at night, for that many nights' minutes |
| `daily_mb` | its daily allowance, or blank if it has none |
| `start` | when it started, or blank if it's queued |
| `behind` | if it's queued, the id of the customer's bundle that it waits for |
| `purchase_id` | its id. If this column is missing or blank, its id is its name |

A customer's bundles may share a name, but not an id, so a promo that's bought twice needs a
`purchase_id`. The tables' `bundle` column gives the id, and the report writes `Surf1 (T2):` where
the two differ. A notice gives only names: `Surf1`, `Surf1 #2` and so on, counted in the report's
order, unchanged bundles included.

When more reports come in, run it again with all of them and the bundles **as first sold**. The new
results replace the earlier ones, so don't grant both runs' allowances.

## Rules
A minute is usable if the bundle works at that hour and the town has service. A bundle runs until it
has had the usable minutes that it was sold with, and a midnight bundle then runs on to midnight.
The next in its queue starts at that moment, and is owed the minutes that it would have had with no
outage. Each added day that has any service gets one full daily allowance.
[NOTES.md](NOTES.md) has the finer points, and the choices that the spec left open.

## What's proved
The proofs start from the rows as the CSV reader hands them over, and cover the runs that succeed.

From the rows to the results:
- A town is down in just the minutes that one of its own reports covers, and none counts twice.
- No outage row that's longer than 180 days is accepted.
- Every purchase comes out exactly once, under its customer, with its id, name, plan and place in its
  queue, and is extended by the outages of that customer's town. No other bundle comes out.
- A queue gets the same times and allowances whatever its bundles' names and ids are.
- Every customer's town either has an outage row or is listed once for a warning, with its number of
  customers. Handing the towns to that check, and printing its list, are only tested.
- Every customer's part of the report, or of the chosen table, is printed once.
- Once its rows are accepted, a queue is refused only if a bundle would end after the year 9999.

For each bundle:
- It ends up with at least its sold minutes, whatever hits its extension. Hours and night bundles
  get exactly those, and a midnight bundle ends at the first midnight that gives them.
- It never ends earlier than it was sold to, or than a run with only some of the reports said. A
  queue has no gaps or overlaps.
- Its lost minutes are those in which it would have worked but for an outage, from its new start
  until it has had its sold minutes. Unless its queue delayed it, it's extended by just that much
  working time, which a midnight bundle rounds up to whole days.
- Outages outside its hours leave it as it was, unless they delay its queue. Given its start, a night
  bundle's expiry, lost minutes and allowances are the same with any daytime outages or none.
- Anywhere in a queue, and however it's delayed, a night bundle has exactly its nights' usable
  minutes. Its restored allowances never exceed its lost minutes divided by a night's, rounded up.
- If it has a daily allowance, it gets one for each added day with service, and for no other day.

In a customer's text, the proofs stop at what's included:
- The notice has a sentence for each bundle whose start or expiry moved, and says that nothing
  changed only when that's so. Bundles of the same name are counted in the report's order.
- The report has the notice and an entry for each bundle. A changed bundle's entry has a line for
  each restored allowance.

## What's only tested
- Reading the options, and turning the files' text into rows and times, to the end of each file.
- That good rows are accepted, and bad ones refused with their line and exit code.
- That a row's id is its `purchase_id`, or else its name.
- Which spellings are the same town, which towns have no customers, and the warnings' words and order.
- The order of customers and queues, the rows of the three tables, and the words, times and figures
  as they're written in the report and the notices.
- That it doesn't crash or hang. Overflow and indexes are checked at run time where the compiler
  can't rule them out.

The report, all three tables and the warnings are compared with a model that goes a minute at a time.
Its generated storms have up to three customers, each with up to three queues, in shuffled rows and
with names that repeat.

Everything is held in memory: 4 million bundles took about 16 seconds and 1.9 GB. The time also grows
with the separate outages that each bundle lives through: 200,000 bundles with 2,000 each took 4
seconds.
