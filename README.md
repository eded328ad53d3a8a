# Storm outage bundle extensions

After a typhoon, a Philippine carrier gives its prepaid customers back the time that they lost. This
command works out what each customer is owed. It reads the outages by town and the bundles as they
were sold, and prints new expiry times, restored daily allowances and a short notice for each
customer. It only prints, so other systems have to apply the changes and send the notices.

## A first run
Build the program, and run it on the example's outages and bundles:

    stet build
    tmp/main example/outages.csv example/bundles.csv

It prints [example/report.txt](example/report.txt), which has an entry like this for each customer:

    09170000002, Virac
      Owl2: lost 2h 30m
        was  2026-11-01 20:00 to 2026-11-03 06:00
        now  2026-11-01 20:00 to 2026-11-04 00:30
        plus 2048 MB for 2026-11-03 20:00 to 2026-11-04 00:30
      Notice: Sorry for the outage in Virac. Owl2 gets 2h 30m back and lasts until 4 Nov 00:30, with 2048 MB a day for 1 extra day.

This customer's bundle works only at night. It lost two and a half hours of one night, so it runs for
that long into one more, and gets that day's data too.

## The two input files
Both files are CSV with a header, and each row is one line. Times are Philippine time, to the minute,
as in `2026-11-01 18:30`.

The outages have the columns `town`, `start` and `end`. They may overlap, or end in the future. A row
can cover at most 180 days, so enter a longer outage as several rows.

The bundles have these columns:

| Column | Holds |
|-|-|
| `customer`, `town` | who has the bundle, and where |
| `bundle` | its name |
| `kind`, `length` | `hours`: it lasts that many hours. `midnight`: it lasts until that many midnights have come. `night`: it works only at night, for that many nights' minutes |
| `daily_mb` | its daily allowance, or blank if it has none |
| `start` | when it started, or blank if it's queued |
| `behind` | if it's queued, the id of the customer's bundle that it waits for |
| `purchase_id` | its id. If this column is missing or blank, its id is its name |

A customer's bundles may share a name, but not an id, so a promo that's bought twice needs a
`purchase_id`. The tables' `bundle` column gives the id, and the report writes `Surf1 (T2):` where
the two differ. A notice gives only names: `Surf1`, `Surf1 #2` and so on, counted in the report's
order, unchanged bundles included.

## How the time is given back
A minute is usable if the bundle works at that hour and the town has service. Night bundles work from
22:00 to 06:00, unless you give other hours, as in `--night 00:00-05:00`.

A bundle runs until it has had the usable minutes that it was sold with. A midnight bundle then runs
on to midnight, so a short outage or a delay can add a whole day. The next bundle in the queue starts
at that moment, and is owed the minutes that it would have had with no outage. Each added day that
has any service gets one full daily allowance, however short that day is.

[NOTES.md](NOTES.md) has the rules that must always hold, and the finer points.

## Tables for other programs
With `--csv`, the program prints one of these tables in place of the report. Names in them aren't
escaped for a spreadsheet.

| Option | What a row gives |
|-|-|
| `--csv expiries` | a bundle's old and new times, its sold and lost minutes, and its number of restored days |
| `--csv allowances` | one restored allowance |
| `--csv changes` | one change to apply |
| `--csv notices` | one text to send |

## Running it every day
While repairs go on, run the program once a day. Each day, save all four tables, apply the changes and
text the notices.

**While a town is still down,** leave its outage's `end` blank, as Virac's is in
[example/still-down.csv](example/still-down.csv). `--down-until` gives the time to take for it, which
is usually that of your next run. Every notice in that town then closes with "Repairs are still going
on.", unless `--sms` has no room for it.

**On the first day,** copy the two files, so that all four commands read the same rows:

    mkdir -p tmp/day1
    cp example/still-down.csv example/bundles.csv tmp/day1
    for table in expiries allowances changes notices; do
      tmp/main tmp/day1/still-down.csv tmp/day1/bundles.csv --down-until "2026-11-03 08:00" \
        --csv $table > tmp/day1/$table.csv
    done

tmp/day1/changes.csv begins with the first customer's changes:

    customer,bundle,action,from,until,mb
    09170000001,Surf3,move,2026-11-01 08:00,2026-11-06 02:00,
    09170000001,Surf3,grant,2026-11-04 08:00,2026-11-05 08:00,1024
    09170000001,Surf3,grant,2026-11-05 08:00,2026-11-06 02:00,1024
    09170000001,Chat1,move,2026-11-06 02:00,2026-11-07 02:00,

**On each later day,** give all the reports so far, the bundles as they were first sold, and the
expiries and allowances of the last run that you applied:

    mkdir -p tmp/day2
    cp example/still-down.csv example/bundles.csv tmp/day2
    for table in expiries allowances changes notices; do
      tmp/main tmp/day2/still-down.csv tmp/day2/bundles.csv --down-until "2026-11-04 08:00" \
        --last-expiries tmp/day1/expiries.csv --last-allowances tmp/day1/allowances.csv \
        --csv $table > tmp/day2/$table.csv
    done

Now the changes are only what's new since the first day:

    customer,bundle,action,from,until,mb
    09170000001,Surf3,move,2026-11-01 08:00,2026-11-07 02:00,
    09170000001,Surf3,resize,2026-11-05 08:00,2026-11-06 08:00,1024
    09170000001,Surf3,grant,2026-11-06 08:00,2026-11-07 02:00,1024
    09170000001,Chat1,move,2026-11-07 02:00,2026-11-08 02:00,
    09170000002,Owl2,move,2026-11-01 20:00,2026-11-06 06:00,
    09170000002,Owl2,cancel,2026-11-03 20:00,2026-11-04 20:00,2048
    09170000002,Owl2,resize,2026-11-04 20:00,2026-11-05 20:00,2048
    09170000002,Owl2,grant,2026-11-05 20:00,2026-11-06 06:00,2048

| Action | What to do |
|-|-|
| `move` | Give the bundle this start and expiry |
| `cancel` | Take back this allowance |
| `resize` | Give the allowance that starts at `from` this new end. It credits no more data |
| `grant` | Credit this allowance |

The notices table has only the customers who have changes, and their figures are totals since the
sale. The report, expiries and allowances still give everything, so those two tables serve as
tomorrow's last run.

What was told stands. A bundle that would now end earlier than the last run said keeps that run's
expiry and lost minutes, even if they came from a mistaken report. Its allowances follow the present
reports, up to that expiry.

**When service comes back,** fill in the blank `end`. A new row doesn't close a blank one.

## Notices that fit an SMS
With `--sms`, no text in the notices table or the report is longer than 160 characters, counted in
Unicode code points. The other three tables don't change. A notice that fits is left as it is, and a
longer one is shortened by these steps, until it fits:

1. Every bundle's sentence is reduced to its name and expiry.
2. The opening "Sorry for the outage in Virac." is left out.
3. It ends after the last whole sentence that fits, so "Repairs are still going on." is the first to
   go. A notice that nothing changed is cut at 160 characters, if its one sentence is longer.

The example's first notice has 177 characters:

    Sorry for the outage in Virac. Surf3 gets 12h 30m back and lasts until 4 Nov 20:30, with 1024 MB a day for 1 extra day. Chat1 now starts 4 Nov 20:30 and lasts until 5 Nov 20:30.

With `--sms`, it's:

    Sorry for the outage in Virac. Surf3 lasts until 4 Nov 20:30. Chat1 lasts until 5 Nov 20:30.

**A customer can have several rows in the notices table, so send every row.** A notice has to name
each bundle that changed. Any that step 3 would leave unnamed follow in further texts, each with its
own row, and its own `Notice:` line in the report. With short names, one text holds five bundles.

"lasts until …" is never cut. If a bundle's short sentence is over 160 characters, its name and number
go out in pieces of at most 160. "lasts until …" follows the last piece if it fits there, and otherwise
starts the next text.

## Limits
- **The program doesn't know when it's run,** so the time that it gives back may already be over. Run it
  daily from the storm's start.
- **A day's four commands must read the same files.** Otherwise, a report that arrives between them can
  be credited twice. Work from a copy, as above.
- **A `province` column is ignored.** Towns of the same name need the province inside `town`, in both
  files, as in `San Andres (Romblon)`.
- **Time that's given by a mistyped `--down-until` stands for good** once it's applied, since what was
  told stands. Check the date first.
- **The program can't tell that a last run is old or incomplete.** Older tables, or none, would credit
  things twice, and could take back an expiry. A purchase that isn't in the tables counts as told its
  sold times. A mix of tables from different days is caught only if some row doesn't fit.
- **Everything is held in memory.** A run on 4 million bundles took about 11 seconds and 2 GB, or 16
  seconds and 2.6 GB with a last run. Shortening every notice with `--sms` adds about 2 seconds. The time
  also grows with the separate outages that each bundle lives through: 200,000 bundles with 2,000 each
  took 4 seconds.

## Mistakes and warnings
After a mistake, the program prints no results. It exits with 1 for a mistake in a file's rows, 2 for
a wrong option or a file that can't be read as UTF-8, 3 if output was lost, and 141 if a pipe's reader
has gone.

A town that's in just one file may be misspelled. So the program warns, on standard error, of each
town that has outages but no customers, and then of each that has customers but no outages. That also
lists the towns that the storm missed. Warnings don't change the results or the exit code.

    extend-bundles: warning: Virak has 1 customer but no outages

In any file, a cell that holds a line break (LF or CR) is refused, even in a header or an ignored
column, since stray quotes such as ditto marks could hide rows in it. That also refuses an honest
remark of two lines. Quoted commas and doubled quotes within a line are fine.

The outages have three more checks:
- A row that's longer than 180 days is refused, since its year may be mistyped.
- A blank `end` is refused without `--down-until`.
- A blank `end` is refused if a row with the same town and start has an end, and one of the two must
  go. With any other start, both rows count, and the town is still down. Two blank rows are accepted.

A last run needs both of its tables, and is refused in these cases:
- A table doesn't end with a line break, so it may have been cut short. The outages and the bundles
  need no final line break.
- A row is malformed or repeated, or the bundles no longer give its purchase as it was sold.
- An allowance has no expiry row, or an expiry row's `restored_days` isn't its number of allowances.
- An allowance doesn't fit its purchase. It has to lie between the `new_start` and the `new_expiry`,
  and last 24 hours, or less if it ends at the `new_expiry`. A purchase's last allowance may end before
  its expiry.
- Keeping an expiry would give a night bundle allowances for nights that it didn't lose. That takes a
  missing or edited row, or a queue that has been rearranged, and the expiry row is blamed.

## What's proved
`stet prove` checks the statements below for every input. Above all, no minute of an outage counts
twice, every bundle gets at least the usable minutes that it was sold with, and a daytime outage by
itself gives a night bundle no more of them.

The proofs start from the rows that were read from the files, and cover the runs that succeed. They
take the last run on trust: nothing shows that its tables are the latest, or complete. Finding a
purchase in those tables is only tested, so each rule below about the last run depends on that.

These hold from the rows to the results:
- No row of any file is used if one of its cells holds a line break. For a header, that's only tested.
- A town is down in just the minutes that one of its own reports covers, and none counts twice. A
  blank end counts as `--down-until`, and is never accepted without it.
- A blank end is never accepted if a row with the same town and start has an end.
- No outage row that's longer than 180 days is accepted.
- Every purchase comes out exactly once, under its customer, with its id, name, plan and place in its
  queue, and is extended by the outages of that customer's town. No other bundle comes out.
- A queue gets the same times and allowances whatever its bundles' names and ids are, if each was
  last told the same.
- Every customer's town either has an outage row or is listed once for a warning, with its number of
  customers. Handing the towns to that check, and printing its list, are only tested.
- Every customer's part of the report, or of the chosen table, is printed once.
- Apart from mistakes in the files, including a last run that doesn't fit, a queue is refused only if
  a bundle would end after the year 9999.

These hold for each bundle:
- It ends up with at least its sold minutes, whatever hits its extension.
- It never ends earlier than it was sold to, than the last run said, or than it would with only some
  of the reports. A queue has no gaps or overlaps.
- It keeps the last run's expiry and lost minutes if, and only if, it would otherwise end earlier.
- If it has a daily allowance, it gets one of that size for each added day with service, and for no
  other day.
- However it's delayed, a night bundle gets at most one restored allowance for each night's worth of
  minutes that it lost, rounded up. That's proved for a queue's first run, and for later runs of the
  same queue that are each given the whole run before. Otherwise it's checked on every run.

These hold for each bundle that isn't keeping the last run's expiry:
- Hours and night bundles get exactly their sold minutes, anywhere in a queue, and a midnight bundle
  ends at the first midnight that gives them.
- Its lost minutes are those in which it would have worked but for an outage, from its new start
  until it has had its sold minutes. Unless its queue delayed it, it's extended by just that much
  working time, which a midnight bundle rounds up to whole days.
- Outages outside its hours leave it as it was, unless they delay its queue. Given its start, a night
  bundle's expiry, lost minutes and allowances are the same with any daytime outages or none.

These hold from one run to the next:
- The last run's times and allowances are recorded as they're written. Nothing is printed unless each
  expiry row is about a purchase as it was sold, and has as many allowances as it says.
- Neither table is accepted unless it ends with a line break.
- No allowance of the last run is accepted unless it fits its purchase's times, as described
  under Mistakes and warnings, and every allowance that a run works out passes that check.
- Applying a purchase's changes to what it was last told leaves exactly its present times and
  allowances, and it has no changes if nothing differs.
- An allowance isn't granted again while its start and its MB stay the same. If either changes, even
  by a minute's delay in its queue, it's canceled and granted anew in full.
- A queue that's given the same outages and its own results gets the same times and allowances.
- Writing the changes as rows, and reading back the tables that were printed, are only tested.

In the notices and the report, it's proved which sentences and lines are there. The times and figures
that are written in them are only tested.
- The full notice names each bundle whose start or expiry moved, and says that nothing changed only
  when that's so. Bundles of the same name are counted in the report's order.
- In a town that's still down, the full notice closes by saying that repairs are going on. `--sms` may
  leave that out.
- Without `--sms`, or if it has at most 160 characters, the full notice is the only text.
- With `--sms`, no text is longer than 160 characters. When a notice is shortened, each changed bundle's
  short sentence (its name and expiry) is whole in one of the texts, unless it alone is over 160.
- Each changed bundle's "lasts until …" is whole in one text, however long its name is.
- `--sms` changes nothing in the expiries, allowances or changes, or in who has a row in the notices
  table. Someone who is texted has a row for each of their texts.
- The report has each text and an entry for each bundle. A changed bundle's entry has a line for
  each restored allowance.

## What's only tested
`stet test --scripts` tries the following on examples and on generated inputs, but none of it is proved:
- The options are read correctly, and each file's text becomes rows and times, to its very end.
- Good rows are accepted, and bad ones are refused with their line and exit code. That includes a run's
  own two tables, which are given back to it after every generated day.
- Of several mistakes, the same one is always named.
- The right customers are texted, and only the notices of a town that's still down mention repairs.
- `--sms` stops at the right step, and breaks or cuts its texts in the right places. All of a name that's
  sent in pieces arrives, and no text begins or ends with a space.
- A row's id is its `purchase_id`, or else its name.
- Different spellings of a town match, the towns with no customers are found, and the warnings have the
  right words and order.
- Customers and queues come out in order, the four tables have the right rows, and the report and the
  notices have the right words, times and figures.
- The program doesn't crash or hang. Overflow and indexes are checked at run time where the compiler
  can't rule them out.

The report, all four tables and the warnings are compared with a model that goes a minute at a time,
and so are the report and the notices with `--sms`. Its generated storms have up to three customers,
each with up to three queues, in shuffled rows and with names that repeat. They run for up to four
days, while reports are added, corrected and withdrawn and more is bought. Each day's changes are also
applied to a stand-in for the carrier, which has to end up with that day's tables, and a repeat of
each run has to change nothing and text nobody.

## Where things are in the code
[src/main.stet](src/main.stet) is the command, and each other module in src/ begins by saying what it
does. Claims stand at the top of the function that they're about, and src/lemmas/ has those that
compare two runs. A module's own tests are beside it. src/main.tests and src/scenes/ test the whole
command, src/model.tests is the slow model, and the scripts in test/ run the built program.
