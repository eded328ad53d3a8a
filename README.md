# Storm outage bundle extensions

A command that gives prepaid customers back the time they lost in a storm. It reads outages by town
and bundles as they were sold, and prints new expiry times, restored daily allowances and a short
notice for each customer.

    stet build
    tmp/main example/outages.csv example/bundles.csv
    tmp/main example/outages.csv example/bundles.csv --night 00:00-05:00 --csv notices

The first run prints [example/report.txt](example/report.txt), which has entries like this:

    09170000002, Virac
      Owl2: lost 2h 30m
        was  2026-11-01 20:00 to 2026-11-03 06:00
        now  2026-11-01 20:00 to 2026-11-04 00:30
        plus 2048 MB for 2026-11-03 20:00 to 2026-11-04 00:30
      Notice: Sorry for the outage in Virac. Owl2 gets 2h 30m back and lasts until 4 Nov 00:30, with 2048 MB a day for 1 extra day.

`--csv expiries`, `--csv allowances` or `--csv notices` prints one table instead. The tables are for
other programs, so names aren't escaped for a spreadsheet. `--night` sets when night bundles work,
which is 22:00-06:00 by default.

It exits with 1 for a mistake in a file's rows, 2 for a wrong option or a file that can't be read as
UTF-8, and 3 if output was lost. After a mistake it prints no results. It warns of a town that has
outages but no customers, since that may be a misspelling.

## Input
Both files are CSV with a header. Times are Philippine time, to the minute: `2026-11-01 18:30`.
The outages have `town`, `start` and `end`, and may overlap. The bundles have these columns:

| Column | Holds |
|-|-|
| `customer`, `town` | who has the bundle, and where |
| `bundle` | its name |
| `kind`, `length` | `hours`: it lasts that many hours. `midnight`: it lasts until that many midnights have come. `night`: it works only at night, for that many nights' minutes |
| `daily_mb` | its daily allowance, or blank if it has none |
| `start` | when it started, or blank if it's queued |
| `behind` | if it's queued, the customer's bundle that it waits for |

When more reports come in, run it again with all of them and the bundles **as first sold**.

## Rules
A minute is usable if the bundle works at that hour and the town has service. A bundle runs until it
has had the usable minutes that it was sold with, and a midnight bundle then runs on to midnight.
The next in its queue starts at that moment, and is owed the minutes that it would have had with no
outage. Each added day that has any service gets one full daily allowance.
[NOTES.md](NOTES.md) has the finer points, and the choices that the spec left open.

## What's proved
These hold for every queue that isn't refused for ending after the year 9999:
- A town is down in just the minutes that some report covers, and none of them counts twice.
- Every bundle ends up with at least its sold minutes, whatever hits its extension. Hours and night
  bundles get exactly those, and a midnight bundle ends at the first midnight that gives them.
- No bundle ends earlier than it was sold to, and a queue has no gaps or overlaps.
- Outages outside a bundle's hours, such as daytime ones for a night bundle, leave it as it was. If
  they delay the bundle ahead of a night bundle, that one still gains no minutes or allowances.
- A bundle with a daily allowance gets one for each added day with service, and for no other day.

## What's only tested
Reading the files, refusing bad input, matching towns, linking rows into queues, the figure for
lost minutes, and all that's printed. The expiries and allowances that the command prints are
compared with a model that goes a minute at a time, on generated storms.

Everything is held in memory: 4 million bundles took about 7 seconds and 1.6 GB.
