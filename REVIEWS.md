# Reviews

## 2027-01-07, of commit 3ce7260
One small bug, which needs a damaged file. No wrong answer was found on intact input.

### Bug: last allowances that are cut short in their last number are granted again
Save the README's first day, lose the last two bytes of the allowances (`500` and the line's end
become `50`), and repeat the run:

    run() { tmp/main example/still-down.csv example/bundles.csv --down-until "2026-11-03 08:00" "$@"; }
    run --csv expiries > tmp/expiries.csv
    run --csv allowances | head -c -2 > tmp/allowances.csv
    run --last-expiries tmp/expiries.csv --last-allowances tmp/allowances.csv --csv changes

**The right answer** is to refuse the table, as it does when it's cut anywhere earlier. The program
never prints a table whose last line is unfinished, and rule 9 says that nothing is credited twice.

**What it did:** it exited with 0 and no warning. It canceled an allowance that was never granted, and
granted the real one a second time. The notices table texts that customer again.

    09170000004,Araw2,cancel,2026-11-03 00:00,2026-11-04 00:00,50
    09170000004,Araw2,grant,2026-11-03 00:00,2026-11-04 00:00,500

It's rare, and touches one allowance. Of the 888 ways to cut one of these two tables short, 2 do this,
2 lose only the line's end and do no harm, and the rest are refused.

### For the owner to decide
Each of these was seen, and is what README.md or NOTES.md describes or allows. The worst come first.

1. **Missing rows in a last run go unnoticed, and can take back an expiry.** A 24-hour bundle with no
   allowance was told 2 Nov 17:00, and its outage was then corrected from 9 hours to 1. With its
   expiry row cut off the table, it's moved back to 09:00, with no warning. Forgetting the last run
   altogether grants every allowance again. Should it warn of purchases that have no row?
2. **A mistyped `--down-until` can't be undone, and correcting it gives away more.** With 3 Dec for
   3 Nov, the example's Surf3 lasts until 6 Dec, with 3 allowances. The corrected run keeps that
   expiry and grants 29 more, of 1024 MB each. Only the 180-day limit guards against it.
3. **A minute's delay cancels a queued bundle's restored allowances, and grants them anew.** An outage
   ahead of it was corrected from 23:00 to 23:01. Its 1024 MB from 17:00 was canceled, and 1024 MB from
   17:01 granted. If the first was already used and can't be taken back, the customer gets both.
4. **An outage with the wrong year in both its start and its end is silently of no use.** With 2025 for
   2026 there's no warning, and customers are texted "No outage in Virac cost you bundle time".
5. **A minute's loss can move a lot.** A night bundle that loses one minute ends at 22:01 the next
   evening, with a full allowance. The bundle behind it waits 16 hours, and neither works that day.
   A midnight bundle that loses one minute gains a whole day and its allowance.
6. **`--sms` can send several texts,** from six changed bundles on, as NOTES.md asks about. With five,
   "Repairs are still going on." is dropped, so nothing says that the expiries may move again.
7. **Odd names can make a notice misleading.** With `--sms`, a name of 146 characters turns "lasts until
   14 Nov 17:00." into "lasts until 1", and one of 147 to 160 leaves no date. A promo called `Surf1 #2`,
   beside two `Surf1`s, gives one notice two different expiries for "Surf1 #2".

### What was tried
- A separate model that goes a minute at a time, over 300 storms of four days each (65,000 bundle
  results). It had all three kinds, queues, five night windows, blank ends, withdrawn reports, new
  purchases, a new year, long names and `--sms`. The expiries, allowances and notices all matched, the
  changes added up, and each repeated run changed nothing and texted nobody.
- Files with a byte order mark, CR or CRLF, other encodings, stray quotes, short and long rows,
  repeated rows and headers, and `NULL` for an end. Odd names, through a last run and back. The years
  0 and 9999. A last run with another `--night`, a missing purchase or a huge count.
- Swapped files, a link, pipes, the program piped into itself, and a full or closed output.
- A queue of 300,000 bundles (2 s), 200,000 unmatched towns (1 s), and 300,000 month-long bundles with
  100,000 reports (6 s, with or without a last run). Nothing crashed or hung.

## 2027-01-07, second review, of commit fb2dbb1
Two more bugs. Each needs a slip in the input, and then gives a wrong answer with exit 0 and no
warning. The code hasn't changed since the review above, so its bug is still open too.

### Bug: expiries and allowances from different days are accepted, and data is credited twice
Virac stays down. Give the last run's expiries with the allowances of the run before it, as happens if
just one of the two file names is updated:

    run() { tmp/main example/still-down.csv example/bundles.csv --down-until "$@"; }
    run "2026-11-04 08:00" --csv allowances > tmp/allowances.csv
    run "2026-11-05 08:00" --csv expiries > tmp/expiries.csv
    run "2026-11-06 08:00" --last-expiries tmp/expiries.csv --last-allowances tmp/allowances.csv --csv changes

**The right answer** is to refuse them, since README.md says that a row is refused "if the two tables
disagree". It warns that old tables can't be detected, but these two contradict each other: Surf3's last
allowance is cut short at an expiry of 7 Nov 02:00, and its expiry row says 8 Nov 02:00. (The ticket
listed only a wrong count and a missing expiry row. If that's all that's wanted, README.md says too much.)

**What it did:** it printed changes that grant two allowances which the last run had already granted,
against rule 9, and that cancel one of each bundle's for a second time.

    09170000001,Surf3,grant,2026-11-07 08:00,2026-11-08 08:00,1024
    09170000002,Owl2,grant,2026-11-06 20:00,2026-11-07 20:00,2048

The next day's pair is accepted too. So is the opposite mix, in which allowances end after their bundle
has expired. The same slip a day earlier is refused, because Surf3's number of allowances differs then.

### Bug: ditto marks in three neighboring columns still hide a row
Run these outages with example/bundles.csv:

    town,start,end,cause,crew,status
    Naga,2026-11-02 09:00,2026-11-02 17:00,wind,A,fixed
    Virac,2026-11-01 14:00,2026-11-01 15:00,",","
    Virac,2026-11-02 08:00,2026-11-03 08:00,",","

**The right answer** is to refuse the file, as it does with ditto marks in one or two columns, or else to
read every row. NOTES.md says that extra columns are ignored, and guards against rows hidden by stray
quotes. Without those columns, Surf3 gets 25h back and Virac's Owl2 gets 8h.

**What it did:** it dropped the last row, a whole day's outage. Surf3 got 1h back, and Owl2's customer
was texted "No outage in Virac cost you bundle time". In the bundles, the same marks dropped a customer
from the results, against rule 7. It takes a file typed by hand: of the 63 ways to put ditto marks in
three such columns of two rows, 3 do this, and the rest are refused.

### For the owner to decide
These add to the list above. Each was seen, and is what the pages describe or allow. The worst come first.

1. **The time that's given back may already be over.** A bundle sold until 2 Nov 12:00 loses 09:00 to
   11:00 that morning. The next morning's run grants 1024 MB for 2 Nov 12:00 to 14:00, and texts "gets 2h
   back and lasts until 2 Nov 14:00". The customer can use none of it. The program doesn't know when it's
   run, so any bundle whose new expiry passes before its outage is entered is treated so, and a single run
   after the typhoon does it to many. Should such time start from the run, or at least get a warning?
2. **A report that arrives while the four tables are being saved is credited twice.** README.md's loop
   reads the files four times. With a Naga outage added after the allowances and before the changes,
   Owl2 was granted 2048 MB that day and again the next. Should one run write all four tables, or
   README.md say to work from a copy?
3. **A blank end isn't closed by a later row.** Virac has a row from 1 Nov 14:00 with no end, and another
   from the same minute that ends at 15:00. It counts as still down, with no warning: by 10 Nov, Surf3 has
   210h back for a one-hour outage, and rule 5 keeps that. A file that's cut just before its last `end`
   does the same. Should it warn of a blank end whose town and start also have a finished row?
4. **Towns with the same name are merged, even if both files have a `province` column.** An outage in San
   Andres, Catanduanes gave 72h and an allowance to a customer in San Andres, Romblon, with no warning.
   The province has to be inside the `town` cell, which README.md doesn't say.
5. **`Surf1 #2` can mean another purchase from one day to the next.** With the newest purchase listed
   first, the bundle that was texted as "Surf1" became "Surf1 #2", and "Surf1" had the new one's expiry.

### What was tried
- Five days of the example's daily runs, with tables mixed between days and reports changed partway.
- Every placing of ditto marks in two or three extra columns, over two or three rows, in seven layouts.
- Numbers such as `1.000`, `1e3` and `1,024`, spaces before quotes, unnamed columns, and an option given
  twice (the last is used). None was misread.
- 20,000 runs with `--sms` and up to three odd cells in the files, about half with a last run. About 2,000
  were accepted. None crashed, or printed results after a mistake, and every text in a notices table fit.
- One customer with 300,000 bundles side by side (2 s), a circle of 300,000, a name of 2 million
  characters, and 100,000 month-long bundles in a town that fails every ten minutes (4 s, and no changes
  when repeated).
- 50,000 warnings to a slow reader (none lost), and to a full or closed standard error (results intact).

## What became of these
The ticket "Stop five wrong answers that come with no warning" mended the three bugs, the blank end that
a later row didn't close, and the expiry that `--sms` cut. The owner left the other cases as built.
