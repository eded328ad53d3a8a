#!/bin/sh
# Tests the output and exit codes of the built program, $PROGRAM. It runs in an empty folder.
set -eu

# Runs a command, saves what it prints in the files out and err, and checks its exit code.
expect_exit() {
  expected_code=$1
  shift
  code=0
  "$@" > out 2> err || code=$?
  if [ "$code" != "$expected_code" ]; then
    echo "$*: expected exit code $expected_code, but got $code: $(cat err)"
    exit 1
  fi
}

expect_text() {
  grep -qF -- "$2" "$1" || { echo "expected '$2' in $1, but got: $(cat "$1")"; exit 1; }
}

cat > outages.csv <<'END'
town,start,end
Virac,2026-11-01 10:00,2026-11-01 12:00
END
cat > bundles.csv <<'END'
customer,town,bundle,kind,length,daily_mb,start,behind
0917,Virac,Surf,hours,24,500,2026-11-01 08:00,
END

expect_exit 0 "$PROGRAM" outages.csv bundles.csv --csv allowances
expect_text out '0917,Surf,2026-11-02 08:00,2026-11-02 10:00,500'

expect_exit 1 "$PROGRAM" outages.csv outages.csv --csv expiries
expect_text err 'no column "customer"'

expect_exit 2 "$PROGRAM" outages.csv missing --csv expiries
expect_text err 'no such file or folder'

# Every write to /dev/full fails, as on a full disk. Not every system has one.
if [ -c /dev/full ]; then
  expect_exit 3 sh -c '"$PROGRAM" outages.csv bundles.csv > /dev/full'
  expect_text err 'the output is incomplete'
  expect_exit 3 sh -c '"$PROGRAM" outages.csv bundles.csv --csv notices > /dev/full'
  expect_text err 'the output is incomplete'
fi

expect_exit 0 "$PROGRAM" --help
expect_text out usage
