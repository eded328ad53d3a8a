#!/bin/sh
# Runs the longest spans and the longest queue through the built program.
set -eu
. "$(dirname "$0")/expect.sh"

# An outage that lasts for most of the calendar, in a row for each quarter of a year, and a queue of
# 100,000 bundles behind it.
awk 'BEGIN {
  print "town,start,end"
  for (month = 0; month < 9000 * 12; month += 3)
    printf "Virac,%04d-%02d-01 00:00,%04d-%02d-01 00:00\n",
      int(month / 12), month % 12 + 1, int((month + 3) / 12), (month + 3) % 12 + 1
}' > outages.csv
awk 'BEGIN {
  print "customer,town,bundle,kind,length,daily_mb,start,behind"
  for (at = 99999; at > 0; at--) printf "0917,Virac,b%d,hours,1,5,,b%d\n", at, at - 1
  print "0917,Virac,b0,hours,1,5,0000-01-01 00:00,"
}' > bundles.csv
"$PROGRAM" outages.csv bundles.csv --csv expiries > expiries
expect_equal "$(tail -n 1 expiries | cut -d , -f 2,6)" "b99999,9011-05-30 16:00"
"$PROGRAM" outages.csv bundles.csv --csv allowances > allowances
expect_equal "$(tail -n +2 allowances)" "0917,b0,9000-01-01 00:00,9000-01-01 01:00,5"

# The same queue, as 100,000 purchases of one promo.
sed '1s/bundle/bundle,purchase_id/; s/Virac,/Virac,Surf,/' bundles.csv > purchases.csv
"$PROGRAM" outages.csv purchases.csv --csv expiries | cmp - expiries
"$PROGRAM" outages.csv purchases.csv --csv notices > notices
expect_equal "$(grep -o 'Surf #100000 .*' notices)" \
  'Surf #100000 now starts 30 May 9011 15:00 and lasts until 30 May 9011 16:00."'

# With --sms, each of them is still named, in texts that fit.
"$PROGRAM" outages.csv purchases.csv --sms --csv notices | tail -n +2 | cut -d , -f 2 > texts
expect_equal "$(awk 'length > 160' texts)" ""
expect_equal "$(grep -o 'Surf[ #0-9]* lasts until' texts | sort -u | grep -c '')" 100000

# Its own tables leave nothing to apply.
last_run="--last-expiries expiries --last-allowances allowances"
"$PROGRAM" outages.csv purchases.csv $last_run --csv changes > changes
expect_equal "$(tail -n +2 changes)" ""

# With the last 400 years withdrawn, the first bundle keeps its expiry and gains their days.
grep -v '^Virac,8[6-9]' outages.csv > withdrawn.csv
"$PROGRAM" withdrawn.csv purchases.csv $last_run --csv changes > changes
expect_equal "$(tail -n +2 changes | cut -d , -f 2,3 | uniq -c | tr -d ' ')" "146097b0,grant"
