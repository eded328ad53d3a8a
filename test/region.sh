#!/bin/sh
# Runs a storm of a region's size through the built program.
set -eu
. "$(dirname "$0")/expect.sh"

customers=${CUSTOMERS:-200000}

# In each of 1,000 towns, 100 overlapping reports add up to the two hours from 10:00 to 12:00.
awk 'BEGIN {
  print "town,start,end"
  for (report = 99; report >= 0; report--) for (town = 0; town < 1000; town++)
    printf "Town %d,2026-11-01 %02d:%02d,2026-11-01 %02d:%02d\n", town,
      10 + int(report / 60), report % 60, 10 + int((report + 21) / 60), (report + 21) % 60
}' > outages.csv
awk -v customers="$customers" 'BEGIN {
  print "customer,town,bundle,kind,length,daily_mb,start,behind"
  for (id = 0; id < customers; id++) {
    printf "09%09d,Town %d,Surf,hours,72,1024,2026-11-01 08:00,\n", id, id % 1000
    printf "09%09d,Town %d,Owl,night,2,2048,,Surf\n", id, id % 1000
  }
}' > bundles.csv
"$PROGRAM" outages.csv bundles.csv > report
expect_equal "$(grep -c 'Surf gets 2h back and lasts until 4 Nov 10:00' report)" "$customers"
"$PROGRAM" outages.csv bundles.csv --sms > report
expect_equal "$(grep -c 'Notice: Sorry .* Surf lasts until 4 Nov 10:00. Owl lasts' report)" "$customers"

# The next day, the outages are withdrawn but for one, which is still going on.
"$PROGRAM" outages.csv bundles.csv --csv expiries > last-expiries.csv
"$PROGRAM" outages.csv bundles.csv --csv allowances > last-allowances.csv
last_run="--last-expiries last-expiries.csv --last-allowances last-allowances.csv"
printf 'town,start,end\nTown 0,2026-11-01 10:00,\n' > next-day.csv
"$PROGRAM" next-day.csv bundles.csv --down-until "2026-11-01 13:00" $last_run --csv changes \
  > changes 2> warnings
expect_equal "$(grep -c 'Surf,resize,2026-11-04 08:00,2026-11-04 11:00,1024' changes)" \
  "$((customers / 1000))"
expect_equal "$(grep -c '' changes)" "$((1 + 3 * customers / 1000))"

# A table that has lost two bytes is refused at its last line, and so are ditto marks at a file's end.
head -c "$(($(wc -c < last-allowances.csv) - 2))" last-allowances.csv > cut.csv
expect_refusal "may have been cut short, on line $(grep -c '' last-allowances.csv)" \
  outages.csv bundles.csv --last-expiries last-expiries.csv --last-allowances cut.csv
{ cat bundles.csv; printf '0917,"\n0918,"x\n'; } > dittos.csv
expect_refusal "hide rows in it, on line $((2 * customers + 2))" outages.csv dittos.csv

# Each of the 100,000 reports comes a second time, with a blank end.
{ cat outages.csv; sed '1d; s/[^,]*$//' outages.csv; } > twice.csv
expect_refusal "one of the two must go, on line 100002" \
  twice.csv bundles.csv --down-until "2026-11-02 08:00"

# A name of 2 million characters goes out in 12,500 pieces, and its expiry after them.
awk 'BEGIN {
  print "customer,town,bundle,kind,length,daily_mb,start,behind"
  printf "0917,Town 0,"
  for (at = 0; at < 200000; at++) printf "SuperSulit"
  print ",hours,24,,2026-11-01 08:00,"
}' > long-name.csv
"$PROGRAM" outages.csv long-name.csv --sms --csv notices > notices 2> warnings
expect_equal "$(tail -n +12502 notices)" "0917,lasts until 2 Nov 10:00."

# The same customers, all in a town that's misspelled.
sed 's/,Town [0-9]*,/,Virak,/' bundles.csv > misspelled.csv
"$PROGRAM" outages.csv misspelled.csv --csv allowances > allowances 2> warnings
expect_equal "$(tail -n +1001 warnings)" \
  "extend-bundles: warning: Virak has $customers customers but no outages"
