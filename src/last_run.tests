import ./samples {
  allowances_header, as_printed, at, data_for, expiries_header, line_break_refusal, span,
}

const surf =
  "0917,Surf2,2026-11-01 08:00,2026-11-03 08:00,2026-11-01 08:00,2026-11-05 02:00,2880,2520,2"

// Its two allowances.
const first_day = "0917,Surf2,2026-11-03 08:00,2026-11-04 08:00,1024"
const second_day = "0917,Surf2,2026-11-04 08:00,2026-11-05 02:00,1024"

// Takes the steps that need no bundles. The rest are tried in scenes/last_run_refusals.tests.
fn read_tables(expiry_rows: [Str], allowance_rows: [Str]) -> LastRun {
  expiries = LastExpiries.parse(as_printed(expiries_header, expiry_rows))
  told = last_allowances.parse(as_printed(allowances_header, allowance_rows), expiries)
  check_counts(expiries, told)
  LastRun { expiries, told }
}

fn refusal(expiries: [Str], allowances: [Str]) -> Text {
  _ = read_tables(expiries, allowances) catch e { return e.message }
  "accepted"
}

test "allowances go to their own customer's purchase, in whatever order they come" {
  last_run = read_tables(
    [surf.replace("0917", "0918"), surf],
    [
      second_day,
      first_day.replace("0917", "0918"),
      second_day.replace("0917", "0918").replace("1024", "5"),
      first_day,
    ],
  )
  surf_terms = last_run.terms("0917", "Surf2") else panic("it has an expiry row")
  expect surf_terms.period == span("01 08:00", "05 02:00")
  expect surf_terms.allowances == Map.of_pairs([
    (Int(at("03 08:00")), data_for("03 08:00", "04 08:00", 1024)),
    (Int(at("04 08:00")), data_for("04 08:00", "05 02:00", 1024)),
  ])
}

test "a table needs its header, but no rows" {
  expect refusal([], []) == "accepted"
  expect LastExpiries.parse("\n") fails sheet.Invalid {
    message: `the header has no column "customer", on line 1`,
  }
}

test "a malformed expiry row is refused" {
  (good, bad, problem) = each(
    ("0917", "", "customer: can't be blank or hold control characters"),
    ("2026-11-05 02:00", "", "new_expiry: must be a time such as 2026-11-01 18:30"),
    ("2026-11-05 02:00", "2026-11-01 08:00", "new_expiry must be after new_start"),
    (",2520", ",-1", "lost_minutes: can't be negative"),
    (",2520", "", "a row has a different number of cells than the header"),
  )
  expect refusal([surf.replace(good, bad)], [first_day, second_day]) == "{problem}, on line 2"
}

test "a malformed allowance row is refused" {
  (good, bad, problem) = each(
    ("2026-11-04 08:00", "soon", "from: must be a time such as 2026-11-01 18:30"),
    ("2026-11-05 02:00", "2026-11-04 08:00", "until must be after from"),
    ("1024", "0", "mb: must be more than 0"),
  )
  expect refusal([surf], [first_day, second_day.replace(good, bad)]) == "{problem}, on line 3"
}

test "a second expiry row is refused, and so is a second allowance with the same start" {
  expect refusal([surf, surf], []) == "0917's bundle Surf2 already has an expiry row, on line 3"
  expect refusal([surf], [first_day, first_day.replace("1024", each("1024", "500"))])
    == "0917's bundle Surf2 already has an allowance from 2026-11-03 08:00, on line 3"
}

test "the two tables have to agree" {
  day_before = "0917,Surf2,2026-11-02 08:00,2026-11-03 08:00,1024"
  expect refusal([surf], [first_day])
    == "restored_days is 2, but 0917's bundle Surf2 has 1 allowance row, on line 2"
  expect refusal([surf], [first_day, second_day, day_before])
    == "restored_days is 2, but 0917's bundle Surf2 has 3 allowance rows, on line 2"
  expect refusal([surf], [first_day, second_day.replace("0917", "0918")])
    == "0918's bundle Surf2 has no expiry row, on line 3"
}

test "an allowance is refused if it's a minute outside its purchase, or a minute long or short" {
  outside = "an allowance must lie between its new_start and new_expiry, "
    + "2026-11-01 08:00 and 2026-11-05 02:00, on line 3"
  uneven = "an allowance must last 24 hours, or less if it ends at its new_expiry, "
    + "2026-11-05 02:00, on line 3"
  (from, until, expected) = each(
    ("01 07:59", "02 07:59", outside),
    ("01 08:00", "02 08:00", "accepted"),
    ("01 08:00", "02 07:59", uneven),
    ("01 08:00", "02 08:01", uneven),
    ("04 01:59", "05 02:00", uneven),
    ("04 02:00", "05 02:00", "accepted"),
    ("04 02:01", "05 02:01", outside),
    ("04 08:00", "05 01:59", uneven),
    ("05 01:59", "05 02:00", "accepted"),
    ("05 08:00", "06 08:00", outside),
  )
  expect refusal([surf], [first_day, "0917,Surf2,2026-11-{from},2026-11-{until},1024"]) == expected
}

test "a row of either table is one line" {
  problem = "{line_break_refusal}, on line 2"
  expect refusal([surf.replace(",2880", ",\"2880\n\"")], [first_day, second_day]) == problem
  expect refusal([surf], [first_day.replace("1024", "\"1024\r\""), second_day]) == problem
}
