// Generated storms, which are compared with the slow model and applied to the carrier's stand-in.
import server/scenarios { run_command, write_file }
import ../carrier { Carrier }
import ../main { last_run_options, output_for, rows_of, with_empty_disk, write_last_run }
import ../model { Expected, Revision, Storm }

fn write_storm(storm: Storm) {
  write_file("outages", storm.outages_file())
  write_file("bundles", storm.bundles_file())
}

// Writes the storm's files as a user would, who takes out each blank row that has to be refused.
fn enter(take storm: Storm) -> Storm {
  var entered = storm
  loop {
    write_storm(entered)
    stale = entered.first_stale_row() else return entered
    result = run_command("outages bundles {entered.options()}")
    expect result.exit_code == 1 and result.stdout == ""
    expect result.stderr.ends_with("one of the two must go, on line {stale + 2}\n")
    _ = entered.outages.remove(stale)
  }
}

fn expect_output(options: Str, expected: Expected) {
  expect rows_of("expiries", options, expected.warnings) == expected.expiries
  expect rows_of("allowances", options, expected.warnings) == expected.allowances
  expect rows_of("notices", options, expected.warnings) == expected.notices
  expect rows_of("changes", options, expected.warnings) == expected.changes
  expect output_for(options, expected.warnings) == expected.report
  expect rows_of("notices", "{options} --sms", expected.warnings) == expected.sms_notices
  expect output_for("{options} --sms", expected.warnings) == expected.sms_report
}

test "all the output matches a model that goes a minute at a time" (storm: Storm) with scenarios {
  with_empty_disk(() => {
    entered = enter(storm)
    expect_output(entered.options(), entered.expected())
  })
}

type Revisions = List<Revision> where 1 <= it.size <= 3

test "each later run matches the model, as reports change and more is bought" (
  first: Storm,
  revisions: Revisions,
) with scenarios {
  set_time_limit(120s)
  with_empty_disk(() => {
    var storm = enter(first), expected = storm.with_fewer_purchases().expected()
    for revision in revisions {
      write_last_run(expected.expiries, expected.allowances)
      storm = enter(storm.revised(revision))
      expected = storm.expected(expected.stories)
      expect_output("{storm.options()} {last_run_options}", expected)
    }
  })
}

// Applies one day's changes, and leaves that run's tables as the last run.
fn run_day(edit carrier: Carrier, storm: Storm, last_run: Str) {
  write_storm(storm)
  options = "{storm.options()} {last_run}"
  warnings = run_command("outages bundles {options}").stderr
  expiries = rows_of("expiries", options, warnings)
  allowances = rows_of("allowances", options, warnings)
  carrier.sell(expiries)
  carrier.apply(rows_of("changes", options, warnings))
  expect carrier == Carrier.of(expiries, allowances)

  write_last_run(expiries, allowances)
  again = "{storm.options()} {last_run_options}"
  expect rows_of("changes", again, warnings) == "" and rows_of("notices", again, warnings) == ""
  expect rows_of("expiries", again, warnings) == expiries
}

test "applying each day's changes leaves that day's tables, and a repeated run has nothing to add" (
  first: Storm,
  revisions: Revisions,
) with scenarios {
  set_time_limit(120s)
  with_empty_disk(() => {
    var carrier = Carrier.of("", ""), storm = enter(first)
    run_day(edit carrier, storm.with_fewer_purchases(), "")
    for revision in revisions {
      storm = enter(storm.revised(revision))
      run_day(edit carrier, storm, last_run_options)
    }
  })
}
