// Runs the real main on a simulated machine. This file has the helpers for that, and the tests of
// the example. The other tests of the whole command are in scenes/, with a file for each subject.
import server/scenarios { CommandResult, run_command, write_file }
import ./carrier { Carrier }
import ./model { Expected, Revision, Storm }
import ./samples {
  allowances_header, as_printed, bundles_header, expiries_header, header_with_ids, outages_header,
}

pub const example_outages: Str = embed "../example/outages.csv"
pub const example_bundles: Str = embed "../example/bundles.csv"
pub const daily_example_outages: Str = embed "../example/still-down.csv"
const readme: Str = embed "../README.md"
pub const example_report: Str = embed "../example/report.txt"

pub fn with_empty_disk(scene: fn()) { scenarios.run(main, autostart: false, scene) }

// The two files are called "outages" and "bundles".
pub fn with_files(outages: Str, bundles: Str, scene: fn()) {
  files = [("outages", outages.bytes), ("bundles", bundles.bytes)]
  scenarios.run(main, autostart: false, files: files, scene)
}

pub fn with_example(scene: fn()) { with_files(example_outages, example_bundles, scene) }

// The time is a day and a clock in November 2026, as in samples.tests.
pub fn down_until(time: Str) -> Text { "--down-until '2026-11-{time}'" }

pub const last_run_options = "--last-expiries expiries --last-allowances allowances"

// `expiries` and `allowances` are rows, without their headers.
pub fn write_last_run(expiries: Str, allowances: Str) {
  write_file("expiries", as_printed(expiries_header, expiries.lines()))
  write_file("allowances", as_printed(allowances_header, allowances.lines()))
}

pub fn printed(lines: Str) -> CommandResult { CommandResult { stdout: "{lines}\n" } }

pub fn refused(exit_code: u8, message: Str) -> CommandResult {
  CommandResult { exit_code, stderr: "extend-bundles: {message}\n" }
}

// What a run prints, which has to succeed with just these warnings.
pub fn output_for(options: Str, warnings: Str = "") -> Text {
  result = run_command("outages bundles {options}")
  expect result.exit_code == 0
  expect result.stderr == warnings
  result.stdout
}

// The same, for a table without its header.
pub fn rows_of(table: Str, options: Str, warnings: Str = "") -> Text {
  output_for("{options} --csv {table}", warnings).cut('\n').1 else panic("a table has a header")
}

test "the example's report" with scenarios {
  with_example(() => {
    expect run_command("outages bundles") == CommandResult { stdout: example_report }
  })
}

test "the example's new expiry times" with scenarios {
  expected = """
    customer,bundle,old_start,old_expiry,new_start,new_expiry,sold_minutes,lost_minutes,restored_days
    09170000001,Surf3,2026-11-01 08:00,2026-11-04 08:00,2026-11-01 08:00,2026-11-04 20:30,4320,750,1
    09170000001,Chat1,2026-11-04 08:00,2026-11-05 08:00,2026-11-04 20:30,2026-11-05 20:30,1440,0,0
    09170000002,Owl2,2026-11-01 20:00,2026-11-03 06:00,2026-11-01 20:00,2026-11-04 00:30,960,150,1
    09170000003,Owl2,2026-11-01 20:00,2026-11-03 06:00,2026-11-01 20:00,2026-11-03 06:00,960,0,0
    09170000004,Araw2,2026-11-01 18:00,2026-11-03 00:00,2026-11-01 18:00,2026-11-04 00:00,1800,480,1
    """
  with_example(() => {
    expect run_command("outages bundles --csv expiries") == printed(expected)
  })
}

test "the example's restored allowances" with scenarios {
  expected = """
    customer,bundle,from,until,mb
    09170000001,Surf3,2026-11-04 08:00,2026-11-04 20:30,1024
    09170000002,Owl2,2026-11-03 20:00,2026-11-04 00:30,2048
    09170000004,Araw2,2026-11-03 00:00,2026-11-04 00:00,500
    """
  with_example(() => {
    expect run_command("outages bundles --csv allowances") == printed(expected)
  })
}

test "each customer has one notice, quoted as CSV needs" with scenarios {
  with_example(() => {
    lines = run_command("outages bundles --csv notices").stdout.lines().map(line => "{line}")
    expect lines.size == 5 and lines[0] == "customer,notice"
    expect lines[3]
      == `09170000003,"No outage in Naga cost you bundle time, so your expiry stays the same."`
  })
}

fn indented(lines: [Str]) -> Text { lines.map(line => "    {line}\n").join("") }

test "the two days in README.md give the changes that it shows" with scenarios {
  first = down_until("03 08:00")
  with_files(daily_example_outages, example_bundles, () => {
    changes = output_for("{first} --csv changes")
    expect readme.contains("\n\n{indented(changes.lines()[..5])}\n")

    write_last_run(rows_of("expiries", first), rows_of("allowances", first))
    second = "{down_until("04 08:00")} {last_run_options}"
    expect readme.contains("\n\n{indented(output_for("{second} --csv changes").lines())}\n")
  })
}

const storm_outages = """
  town,start,end
  Virac,2026-11-01 14:00,2026-11-03 08:00
  Naga,2026-11-02 09:00,2026-11-02 17:00
  """

const storm_bundles = """
  09170000001,Virac,Surf3,hours,72,1024,2026-11-01 08:00,
  09170000001,Virac,Chat1,hours,24,,,Surf3
  09170000002,Virac,Owl2,night,2,2048,2026-11-01 20:00,
  09170000003,Naga,Owl2,night,2,2048,2026-11-01 20:00,
  """

test "--sms shortens just the notices that are too long" with scenarios {
  notices = """
    customer,notice
    09170000001,Sorry for the outage in Virac. Surf3 lasts until 6 Nov 02:00. Chat1 lasts until 7 Nov 02:00.
    09170000002,"Sorry for the outage in Virac. Owl2 gets 16h back and lasts until 5 Nov 06:00, with 2048 MB a day for 2 extra days."
    09170000003,"No outage in Naga cost you bundle time, so your expiry stays the same."
    """
  with_files(storm_outages, bundles_header + storm_bundles, () => {
    expect run_command("outages bundles --sms --csv notices") == printed(notices)
  })
}

test "with --sms, the report shows what was sent" with scenarios {
  report = """
    09170000001, Virac
      Surf3: lost 42h
        was  2026-11-01 08:00 to 2026-11-04 08:00
        now  2026-11-01 08:00 to 2026-11-06 02:00
        plus 1024 MB for 2026-11-04 08:00 to 2026-11-05 08:00
        plus 1024 MB for 2026-11-05 08:00 to 2026-11-06 02:00
      Chat1: delayed
        was  2026-11-04 08:00 to 2026-11-05 08:00
        now  2026-11-06 02:00 to 2026-11-07 02:00
      Notice: Sorry for the outage in Virac. Surf3 lasts until 6 Nov 02:00. Chat1 lasts until 7 Nov 02:00.

    09170000002, Virac
      Owl2: lost 16h
        was  2026-11-01 20:00 to 2026-11-03 06:00
        now  2026-11-01 20:00 to 2026-11-05 06:00
        plus 2048 MB for 2026-11-03 20:00 to 2026-11-04 20:00
        plus 2048 MB for 2026-11-04 20:00 to 2026-11-05 06:00
      Notice: Sorry for the outage in Virac. Owl2 gets 16h back and lasts until 5 Nov 06:00, with 2048 MB a day for 2 extra days.

    09170000003, Naga
      Owl2: unchanged, expires 2026-11-03 06:00
      Notice: No outage in Naga cost you bundle time, so your expiry stays the same.
    """
  with_files(storm_outages, bundles_header + storm_bundles, () => {
    expect run_command("outages bundles --sms") == printed(report)
  })
}

test "--sms changes nothing in the other tables" with scenarios {
  changes = """
    customer,bundle,action,from,until,mb
    09170000001,Surf3,move,2026-11-01 08:00,2026-11-06 02:00,
    09170000001,Surf3,grant,2026-11-04 08:00,2026-11-05 08:00,1024
    09170000001,Surf3,grant,2026-11-05 08:00,2026-11-06 02:00,1024
    09170000001,Chat1,move,2026-11-06 02:00,2026-11-07 02:00,
    09170000002,Owl2,move,2026-11-01 20:00,2026-11-05 06:00,
    09170000002,Owl2,grant,2026-11-03 20:00,2026-11-04 20:00,2048
    09170000002,Owl2,grant,2026-11-04 20:00,2026-11-05 06:00,2048
    """
  with_files(storm_outages, bundles_header + storm_bundles, () => {
    expect run_command("outages bundles --sms --csv changes") == printed(changes)
    for table in ["expiries", "allowances"] {
      expect output_for("--sms --csv {table}") == output_for("--csv {table}")
    }
  })
}

test "a notice of exactly 160 code points fits an SMS" with scenarios {
  outages = "{outages_header}Parañaque,2026-11-01 14:00,2026-11-01 16:00"
  bundles = """
    09170000001,Parañaque,Surf3,hours,72,,2026-11-01 08:00,
    09170000001,Parañaque,Unli All-Net Call Text 20,hours,24,,,Surf3
    09170000002,Parañaque,Surf3,hours,72,,2026-11-01 08:00,
    09170000002,Parañaque,Unli All-Net Call Text 200,hours,24,,,Surf3
    """
  notices = """
    customer,notice
    09170000001,Sorry for the outage in Parañaque. Surf3 gets 2h back and lasts until 4 Nov 10:00. Unli All-Net Call Text 20 now starts 4 Nov 10:00 and lasts until 5 Nov 10:00.
    09170000002,Sorry for the outage in Parañaque. Surf3 lasts until 4 Nov 10:00. Unli All-Net Call Text 200 lasts until 5 Nov 10:00.
    """
  with_files(outages, bundles_header + bundles, () => {
    expect run_command("outages bundles --sms --csv notices") == printed(notices)
  })
}

test "a shortened notice keeps its numbers, midnights and years" with scenarios {
  bundles = """
    09170000001,Virac,Araw2,midnight,2,500,2026-12-20 09:00,,T1
    09170000001,Virac,Araw2,midnight,2,500,2026-12-29 18:00,,T2
    09170000001,Virac,Surf1,hours,24,1024,,T2,T3
    """
  notices = """
    customer,notice
    09170000001,Sorry for the outage in Virac. Araw2 #2 lasts until the end of 31 Dec. Surf1 lasts until the end of 1 Jan 2027. Repairs are still going on.
    """
  with_files("{outages_header}Virac,2026-12-30 10:00,", header_with_ids + bundles, () => {
    expect run_command(`outages bundles --sms --down-until "2026-12-31 08:00" --csv notices`)
      == printed(notices)
  })
}

const unrepaired_outage = outages_header + "Virac,2026-11-01 14:00,"

// A Virac customer's queue of this many one-day bundles.
fn queue_rows(customer: Str, count: Int) -> Text {
  names = ["Surf1", "Chat1", "Call1", "Play1", "Work1", "Game1"]
  var rows = "{customer},Virac,Surf1,hours,24,,2026-11-01 08:00,\n"
  for at in 1..count {
    rows.add("{customer},Virac,{names[at]},hours,24,,,{names[at - 1]}\n")
  }

  rows
}

test "a longer queue's text loses the apology, and then the closing" with scenarios {
  bundles =
    queue_rows("09170000001", 3) + queue_rows("09170000002", 4) + queue_rows("09170000003", 5)
  notices = """
    customer,notice
    09170000001,Sorry for the outage in Virac. Surf1 lasts until 3 Nov 02:00. Chat1 lasts until 4 Nov 02:00. Call1 lasts until 5 Nov 02:00. Repairs are still going on.
    09170000002,Surf1 lasts until 3 Nov 02:00. Chat1 lasts until 4 Nov 02:00. Call1 lasts until 5 Nov 02:00. Play1 lasts until 6 Nov 02:00. Repairs are still going on.
    09170000003,Surf1 lasts until 3 Nov 02:00. Chat1 lasts until 4 Nov 02:00. Call1 lasts until 5 Nov 02:00. Play1 lasts until 6 Nov 02:00. Work1 lasts until 7 Nov 02:00.
    """
  with_files(unrepaired_outage, bundles_header + bundles, () => {
    expect run_command("outages bundles {down_until("02 08:00")} --sms --csv notices")
      == printed(notices)
  })
}

test "a second text has its own row in the table, and its own line in the report" with scenarios {
  first = "Surf1 lasts until 3 Nov 02:00. Chat1 lasts until 4 Nov 02:00. "
    + "Call1 lasts until 5 Nov 02:00. Play1 lasts until 6 Nov 02:00. Work1 lasts until 7 Nov 02:00."
  second = "Game1 lasts until 8 Nov 02:00. Repairs are still going on."
  with_files(unrepaired_outage, bundles_header + queue_rows("0917", 6), () => {
    expect run_command("outages bundles {down_until("02 08:00")} --sms --csv notices")
      == printed("customer,notice\n0917,{first}\n0917,{second}")
    expect run_command("outages bundles {down_until("02 08:00")} --sms").stdout
      .ends_with("2026-11-08 02:00\n  Notice: {first}\n  Notice: {second}\n")
  })
}

test "with --sms and a last run, only those with changes are texted" with scenarios {
  bundles = """
    {storm_bundles}
    09170000004,Naga,Araw2,midnight,2,500,2026-11-01 18:00,
    09170000004,Naga,Surf1,hours,24,1024,,Araw2
    """
  expiries = """
    09170000001,Surf3,2026-11-01 08:00,2026-11-04 08:00,2026-11-01 08:00,2026-11-06 02:00,4320,2520,2
    09170000001,Chat1,2026-11-04 08:00,2026-11-05 08:00,2026-11-06 02:00,2026-11-07 02:00,1440,0,0
    09170000002,Owl2,2026-11-01 20:00,2026-11-03 06:00,2026-11-01 20:00,2026-11-05 06:00,960,960,2
    09170000003,Owl2,2026-11-01 20:00,2026-11-03 06:00,2026-11-01 20:00,2026-11-03 06:00,960,0,0
    09170000004,Araw2,2026-11-01 18:00,2026-11-03 00:00,2026-11-01 18:00,2026-11-04 00:00,1800,480,1
    09170000004,Surf1,2026-11-03 00:00,2026-11-04 00:00,2026-11-04 00:00,2026-11-05 00:00,1440,0,0
    """
  allowances = """
    09170000001,Surf3,2026-11-04 08:00,2026-11-05 08:00,1024
    09170000001,Surf3,2026-11-05 08:00,2026-11-06 02:00,1024
    09170000002,Owl2,2026-11-03 20:00,2026-11-04 20:00,2048
    09170000002,Owl2,2026-11-04 20:00,2026-11-05 06:00,2048
    09170000004,Araw2,2026-11-03 00:00,2026-11-04 00:00,500
    """
  notices = """
    customer,notice
    09170000001,Sorry for the outage in Virac. Surf3 lasts until 7 Nov 02:00. Chat1 lasts until 8 Nov 02:00. Repairs are still going on.
    09170000002,"Sorry for the outage in Virac. Owl2 gets 24h back and lasts until 6 Nov 06:00, with 2048 MB a day for 2 extra days. Repairs are still going on."
    """
  options = "--sms {down_until("04 08:00")} {last_run_options}"
  with_files(daily_example_outages, bundles_header + bundles, () => {
    write_last_run(expiries, allowances)
    expect run_command("outages bundles {options} --csv notices") == printed(notices)
  })
}

test "a notice that nothing changed keeps its opening, and loses its closing" with scenarios {
  town = "Barangay San Isidro Village in the Municipality of Virac in Catanduanes"
  bundles = "{bundles_header}09170000001,{town},Surf1,hours,24,,2026-10-30 08:00,"
  notice = "No outage in {town} cost you bundle time, so your expiry stays the same."
  with_files("{outages_header}{town},2026-11-01 14:00,", bundles, () => {
    expect run_command("outages bundles {down_until("02 08:00")} --sms --csv notices")
      == printed("customer,notice\n09170000001,\"{notice}\"")
  })
}

test "README.md shows the example's first notice, before and after it's shortened" with scenarios {
  with_example(() => {
    lines = output_for(each("", "--sms")).lines().map(line => "{line}")
    notice = lines.filter_map(line => line.strip_prefix("  Notice: "))[0]
    expect readme.contains("\n\n{indented([notice])}\n")
  })
}

test "--sms takes no value" with scenarios {
  with_example(() => {
    expect run_command("--sms outages bundles").exit_code == 0
    expect run_command("outages bundles --sms={each("160", "true")}").exit_code == 2
  })
}

test "an expiry that doesn't fit after a long name goes whole into the next text" with scenarios {
  promo = "Super Sulit Weekend Promo with Unlimited Calls and Texts to All Networks plus "
    + "Open Access Data and Free Video Streaming for Families"
  bundles = """
    09170000001,Virac,{promo} Today,hours,24,,2026-11-13 08:00,,T1
    09170000001,Virac,Chat1,hours,24,,,T1,T2
    09170000002,Virac,{promo} A,hours,24,,2026-11-13 08:00,,T3
    """
  notices = """
    customer,notice
    09170000001,{promo} Today
    09170000001,lasts until 14 Nov 20:30. Chat1 lasts until 15 Nov 20:30.
    09170000002,{promo} A lasts until 14 Nov 20:30.
    """
  outages = "{outages_header}Virac,2026-11-13 09:00,2026-11-13 21:30"
  with_files(outages, header_with_ids + bundles, () => {
    expect run_command("outages bundles --sms --csv notices") == printed(notices)
  })
}

fn write_storm(storm: Storm) {
  write_file("outages", storm.outages_file())
  write_file("bundles", storm.bundles_file())
}

// Writes the storm's files as a user would, who takes out each blank row that has to be refused.
fn enter(take storm: Storm) -> Storm {
  var entered = storm
  loop {
    write_storm(entered)
    stale = entered.first_stale_row() else return entered
    result = run_command("outages bundles {entered.options()}")
    expect result.exit_code == 1 and result.stdout == ""
    expect result.stderr.ends_with("one of the two must go, on line {stale + 2}\n")
    _ = entered.outages.remove(stale)
  }
}

fn expect_output(options: Str, expected: Expected) {
  expect rows_of("expiries", options, expected.warnings) == expected.expiries
  expect rows_of("allowances", options, expected.warnings) == expected.allowances
  expect rows_of("notices", options, expected.warnings) == expected.notices
  expect rows_of("changes", options, expected.warnings) == expected.changes
  expect output_for(options, expected.warnings) == expected.report
  expect rows_of("notices", "{options} --sms", expected.warnings) == expected.sms_notices
  expect output_for("{options} --sms", expected.warnings) == expected.sms_report
}

test "all the output matches a model that goes a minute at a time" (storm: Storm) with scenarios {
  with_empty_disk(() => {
    entered = enter(storm)
    expect_output(entered.options(), entered.expected())
  })
}

type Revisions = List<Revision> where 1 <= it.size <= 3

test "each later run matches the model, as reports change and more is bought" (
  first: Storm,
  revisions: Revisions,
) with scenarios {
  set_time_limit(120s)
  with_empty_disk(() => {
    var storm = enter(first), expected = storm.with_fewer_purchases().expected()
    for revision in revisions {
      write_last_run(expected.expiries, expected.allowances)
      storm = enter(storm.revised(revision))
      expected = storm.expected(expected.stories)
      expect_output("{storm.options()} {last_run_options}", expected)
    }
  })
}

// Applies one day's changes, and leaves that run's tables as the last run.
fn run_day(edit carrier: Carrier, storm: Storm, last_run: Str) {
  write_storm(storm)
  options = "{storm.options()} {last_run}"
  warnings = run_command("outages bundles {options}").stderr
  expiries = rows_of("expiries", options, warnings)
  allowances = rows_of("allowances", options, warnings)
  carrier.sell(expiries)
  carrier.apply(rows_of("changes", options, warnings))
  expect carrier == Carrier.of(expiries, allowances)

  write_last_run(expiries, allowances)
  again = "{storm.options()} {last_run_options}"
  expect rows_of("changes", again, warnings) == "" and rows_of("notices", again, warnings) == ""
  expect rows_of("expiries", again, warnings) == expiries
}

test "applying each day's changes leaves that day's tables, and a repeated run has nothing to add" (
  first: Storm,
  revisions: Revisions,
) with scenarios {
  set_time_limit(120s)
  with_empty_disk(() => {
    var carrier = Carrier.of("", ""), storm = enter(first)
    run_day(edit carrier, storm.with_fewer_purchases(), "")
    for revision in revisions {
      storm = enter(storm.revised(revision))
      run_day(edit carrier, storm, last_run_options)
    }
  })
}
