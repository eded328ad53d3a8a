# Reviews

## 2027-01-07, of commit 3ce7260
One small bug, which needs a damaged file. No wrong answer was found on intact input.

### Bug: last allowances that are cut short in their last number are granted again
Save the README's first day, lose the last two bytes of the allowances (`500` and the line's end
become `50`), and repeat the run:

    run() { tmp/main example/still-down.csv example/bundles.csv --down-until "2026-11-03 08:00" "$@"; }
    run --csv expiries > tmp/expiries.csv
    run --csv allowances | head -c -2 > tmp/allowances.csv
    run --last-expiries tmp/expiries.csv --last-allowances tmp/allowances.csv --csv changes

**The right answer** is to refuse the table, as it does when it's cut anywhere earlier. The program
never prints a table whose last line is unfinished, and rule 9 says that nothing is credited twice.

**What it did:** it exited with 0 and no warning. It canceled an allowance that was never granted, and
granted the real one a second time. The notices table texts that customer again.

    09170000004,Araw2,cancel,2026-11-03 00:00,2026-11-04 00:00,50
    09170000004,Araw2,grant,2026-11-03 00:00,2026-11-04 00:00,500

It's rare, and touches one allowance. Of the 888 ways to cut one of these two tables short, 2 do this,
2 lose only the line's end and do no harm, and the rest are refused.

### For the owner to decide
Each of these was seen, and is what README.md or NOTES.md describes or allows. The worst come first.

1. **Missing rows in a last run go unnoticed, and can take back an expiry.** A 24-hour bundle with no
   allowance was told 2 Nov 17:00, and its outage was then corrected from 9 hours to 1. With its
   expiry row cut off the table, it's moved back to 09:00, with no warning. Forgetting the last run
   altogether grants every allowance again. Should it warn of purchases that have no row?
2. **A mistyped `--down-until` can't be undone, and correcting it gives away more.** With 3 Dec for
   3 Nov, the example's Surf3 lasts until 6 Dec, with 3 allowances. The corrected run keeps that
   expiry and grants 29 more, of 1024 MB each. Only the 180-day limit guards against it.
3. **A minute's delay cancels a queued bundle's restored allowances, and grants them anew.** An outage
   ahead of it was corrected from 23:00 to 23:01. Its 1024 MB from 17:00 was canceled, and 1024 MB from
   17:01 granted. If the first was already used and can't be taken back, the customer gets both.
4. **An outage with the wrong year in both its start and its end is silently of no use.** With 2025 for
   2026 there's no warning, and customers are texted "No outage in Virac cost you bundle time".
5. **A minute's loss can move a lot.** A night bundle that loses one minute ends at 22:01 the next
   evening, with a full allowance. The bundle behind it waits 16 hours, and neither works that day.
   A midnight bundle that loses one minute gains a whole day and its allowance.
6. **`--sms` can send several texts,** from six changed bundles on, as NOTES.md asks about. With five,
   "Repairs are still going on." is dropped, so nothing says that the expiries may move again.
7. **Odd names can make a notice misleading.** With `--sms`, a name of 146 characters turns "lasts until
   14 Nov 17:00." into "lasts until 1", and one of 147 to 160 leaves no date. A promo called `Surf1 #2`,
   beside two `Surf1`s, gives one notice two different expiries for "Surf1 #2".

### What was tried
- A separate model that goes a minute at a time, over 300 storms of four days each (65,000 bundle
  results). It had all three kinds, queues, five night windows, blank ends, withdrawn reports, new
  purchases, a new year, long names and `--sms`. The expiries, allowances and notices all matched, the
  changes added up, and each repeated run changed nothing and texted nobody.
- Files with a byte order mark, CR or CRLF, other encodings, stray quotes, short and long rows,
  repeated rows and headers, and `NULL` for an end. Odd names, through a last run and back. The years
  0 and 9999. A last run with another `--night`, a missing purchase or a huge count.
- Swapped files, a link, pipes, the program piped into itself, and a full or closed output.
- A queue of 300,000 bundles (2 s), 200,000 unmatched towns (1 s), and 300,000 month-long bundles with
  100,000 reports (6 s, with or without a last run). Nothing crashed or hung.
