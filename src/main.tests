// Runs the real main on a simulated machine. This file has the helpers for that, and the tests of
// the example. The other tests of the whole command are in scenes/, with a file for each subject.
import server/scenarios { CommandResult, run_command, write_file }
import ./carrier { Carrier }
import ./model { Expected, Revision, Storm }
import ./samples {
  allowances_header, as_printed, bundles_header, expiries_header, header_with_ids, outages_header,
}
import ./scenes/fixtures { surf_and_araw, virac_outage }

pub const example_outages: Str = embed "../example/outages.csv"
pub const example_bundles: Str = embed "../example/bundles.csv"
pub const daily_example_outages: Str = embed "../example/still-down.csv"
const readme: Str = embed "../README.md"
pub const example_report: Str = embed "../example/report.txt"

pub fn with_empty_disk(scene: fn()) { scenarios.run(main, autostart: false, scene) }

// The two files are called "outages" and "bundles".
pub fn with_files(outages: Str, bundles: Str, scene: fn()) {
  files = [("outages", outages.bytes), ("bundles", bundles.bytes)]
  scenarios.run(main, autostart: false, files: files, scene)
}

pub fn with_example(scene: fn()) { with_files(example_outages, example_bundles, scene) }

// The time is a day and a clock in November 2026, as in samples.tests.
pub fn down_until(time: Str) -> Text { "--down-until '2026-11-{time}'" }

pub const last_run_options = "--last-expiries expiries --last-allowances allowances"

// `expiries` and `allowances` are rows, without their headers.
pub fn write_last_run(expiries: Str, allowances: Str) {
  write_file("expiries", as_printed(expiries_header, expiries.lines()))
  write_file("allowances", as_printed(allowances_header, allowances.lines()))
}

pub fn printed(lines: Str) -> CommandResult { CommandResult { stdout: "{lines}\n" } }

pub fn refused(exit_code: u8, message: Str) -> CommandResult {
  CommandResult { exit_code, stderr: "extend-bundles: {message}\n" }
}

// What a run prints, which has to succeed with just these warnings.
pub fn output_for(options: Str, warnings: Str = "") -> Text {
  result = run_command("outages bundles {options}")
  expect result.exit_code == 0
  expect result.stderr == warnings
  result.stdout
}

// The same, for a table without its header.
pub fn rows_of(table: Str, options: Str, warnings: Str = "") -> Text {
  output_for("{options} --csv {table}", warnings).cut('\n').1 else panic("a table has a header")
}

test "the example's report" with scenarios {
  with_example(() => {
    expect run_command("outages bundles") == CommandResult { stdout: example_report }
  })
}

test "the example's new expiry times" with scenarios {
  expected = """
    customer,bundle,old_start,old_expiry,new_start,new_expiry,sold_minutes,lost_minutes,restored_days
    09170000001,Surf3,2026-11-01 08:00,2026-11-04 08:00,2026-11-01 08:00,2026-11-04 20:30,4320,750,1
    09170000001,Chat1,2026-11-04 08:00,2026-11-05 08:00,2026-11-04 20:30,2026-11-05 20:30,1440,0,0
    09170000002,Owl2,2026-11-01 20:00,2026-11-03 06:00,2026-11-01 20:00,2026-11-04 00:30,960,150,1
    09170000003,Owl2,2026-11-01 20:00,2026-11-03 06:00,2026-11-01 20:00,2026-11-03 06:00,960,0,0
    09170000004,Araw2,2026-11-01 18:00,2026-11-03 00:00,2026-11-01 18:00,2026-11-04 00:00,1800,480,1
    """
  with_example(() => {
    expect run_command("outages bundles --csv expiries") == printed(expected)
  })
}

test "the example's restored allowances" with scenarios {
  expected = """
    customer,bundle,from,until,mb
    09170000001,Surf3,2026-11-04 08:00,2026-11-04 20:30,1024
    09170000002,Owl2,2026-11-03 20:00,2026-11-04 00:30,2048
    09170000004,Araw2,2026-11-03 00:00,2026-11-04 00:00,500
    """
  with_example(() => {
    expect run_command("outages bundles --csv allowances") == printed(expected)
  })
}

test "each customer has one notice, quoted as CSV needs" with scenarios {
  with_example(() => {
    lines = run_command("outages bundles --csv notices").stdout.lines().map(line => "{line}")
    expect lines.size == 5 and lines[0] == "customer,notice"
    expect lines[3]
      == `09170000003,"No outage in Naga cost you bundle time, so your expiry stays the same."`
  })
}

test "names that need quotes are read back from the last run's tables" with scenarios {
  bundle = `"+63,917",Virac,Go,hours,24,5,2026-11-01 08:00,,"=T ""5"", Plús"`
  with_files(virac_outage, header_with_ids + bundle, () => {
    for table in ["expiries", "allowances"] {
      write_file("{table}", run_command("outages bundles --csv {table}").stdout)
    }

    expect run_command("outages bundles {last_run_options} --csv changes")
      == printed("customer,bundle,action,from,until,mb")
  })
}

const first_day_outages = outages_header + """
  Virac,2026-11-01 14:00,
  Naga,2026-11-01 19:00,2026-11-01 21:00
  """

const first_day_bundles = bundles_header + """
  0917,Virac,Surf2,hours,48,1024,2026-11-01 08:00,
  0917,Virac,Chat1,hours,24,,,Surf2
  0918,Naga,Araw2,midnight,2,500,2026-11-01 18:00,
  0919,Virac,Owl1,night,1,2048,2026-10-31 20:00,
  """

fn on_first_day(scene: fn()) { with_files(first_day_outages, first_day_bundles, scene) }

test "every notice in a town that's still down says that repairs are going on" with scenarios {
  notices = """
    customer,notice
    0917,"Sorry for the outage in Virac. Surf2 gets 18h back and lasts until 4 Nov 02:00, with 1024 MB a day for 1 extra day. Chat1 now starts 4 Nov 02:00 and lasts until 5 Nov 02:00. Repairs are still going on."
    0918,"Sorry for the outage in Naga. Araw2 gets 2h back and lasts until the end of 3 Nov, with 500 MB a day for 1 extra day."
    0919,"No outage in Virac cost you bundle time, so your expiry stays the same. Repairs are still going on."
    """
  on_first_day(() => {
    expect run_command("outages bundles {down_until("02 08:00")} --csv notices") == printed(notices)
  })
}

test "a blank end needs --down-until, with a whole time" with scenarios {
  on_first_day(() => {
    expect run_command("outages bundles")
      == refused(1, "outages: end: must be a time such as 2026-11-01 18:30, on line 2")
    expect run_command("outages bundles --down-until 2026-11-02").exit_code == 2
  })
}

test "with no last run, the changes are from the bundles as they were sold" with scenarios {
  changes = """
    customer,bundle,action,from,until,mb
    0917,Surf2,move,2026-11-01 08:00,2026-11-04 02:00,
    0917,Surf2,grant,2026-11-03 08:00,2026-11-04 02:00,1024
    0917,Chat1,move,2026-11-04 02:00,2026-11-05 02:00,
    0918,Araw2,move,2026-11-01 18:00,2026-11-04 00:00,
    0918,Araw2,grant,2026-11-03 00:00,2026-11-04 00:00,500
    """
  on_first_day(() => {
    expect run_command("outages bundles {down_until("02 08:00")} --csv changes") == printed(changes)
  })
}

const surf_and_chat_expiries = """
  0917,Surf2,2026-11-01 08:00,2026-11-03 08:00,2026-11-01 08:00,2026-11-04 02:00,2880,1080,1
  0917,Chat1,2026-11-03 08:00,2026-11-04 08:00,2026-11-04 02:00,2026-11-05 02:00,1440,0,0
  """

const surf_allowance = "0917,Surf2,2026-11-03 08:00,2026-11-04 02:00,1024"

fn second_day_options() -> Text { "{down_until("03 08:00")} {last_run_options}" }

// Virac is still down, and someone there has bought a bundle since the first day.
fn on_second_day(scene: fn()) {
  expiries = """
    {surf_and_chat_expiries}
    0918,Araw2,2026-11-01 18:00,2026-11-03 00:00,2026-11-01 18:00,2026-11-04 00:00,1800,120,1
    0919,Owl1,2026-10-31 20:00,2026-11-01 06:00,2026-10-31 20:00,2026-11-01 06:00,480,0,0
    """
  bundles = "{first_day_bundles}\n0920,Virac,Go1,hours,24,,2026-11-02 06:00,"
  with_files(first_day_outages, bundles, () => {
    write_last_run(expiries, "{surf_allowance}\n0918,Araw2,2026-11-03 00:00,2026-11-04 00:00,500")
    scene()
  })
}

test "the second day's changes are only what the first day didn't give" with scenarios {
  changes = """
    customer,bundle,action,from,until,mb
    0917,Surf2,move,2026-11-01 08:00,2026-11-05 02:00,
    0917,Surf2,resize,2026-11-03 08:00,2026-11-04 08:00,1024
    0917,Surf2,grant,2026-11-04 08:00,2026-11-05 02:00,1024
    0917,Chat1,move,2026-11-05 02:00,2026-11-06 02:00,
    0920,Go1,move,2026-11-02 06:00,2026-11-04 08:00,
    """
  on_second_day(() => {
    expect run_command("outages bundles {second_day_options()} --csv changes") == printed(changes)
  })
}

test "on the second day, only those with changes are texted, and with their totals" with scenarios {
  notices = """
    customer,notice
    0917,"Sorry for the outage in Virac. Surf2 gets 42h back and lasts until 5 Nov 02:00, with 1024 MB a day for 2 extra days. Chat1 now starts 5 Nov 02:00 and lasts until 6 Nov 02:00. Repairs are still going on."
    0920,Sorry for the outage in Virac. Go1 gets 26h back and lasts until 4 Nov 08:00. Repairs are still going on.
    """
  on_second_day(() => {
    expect run_command("outages bundles {second_day_options()} --csv notices") == printed(notices)
    expect run_command("outages bundles {second_day_options()}").stdout.count("  Notice: ") == 4
  })
}

test "tables with no rows are still a last run, so someone who lost nothing isn't texted"
    with scenarios {
  on_first_day(() => {
    write_last_run("", "")
    notices = run_command(
      "outages bundles {down_until("02 08:00")} {last_run_options} --csv notices"
    ).stdout
    expect notices.lines().map(line => "{line.cut(',').0}") == ["customer", "0917", "0918"]
  })
}

fn indented(lines: [Str]) -> Text { lines.map(line => "    {line}\n").join("") }

test "the two days in README.md give the changes that it shows" with scenarios {
  first = down_until("03 08:00")
  with_files(daily_example_outages, example_bundles, () => {
    changes = output_for("{first} --csv changes")
    expect readme.contains("\n\n{indented(changes.lines()[..5])}\n")

    write_last_run(rows_of("expiries", first), rows_of("allowances", first))
    second = "{down_until("04 08:00")} {last_run_options}"
    expect readme.contains("\n\n{indented(output_for("{second} --csv changes").lines())}\n")
  })
}

const surf_and_chat = """
  0917,Virac,Surf2,hours,48,1024,2026-11-01 08:00,
  0917,Virac,Chat1,hours,24,,,Surf2
  """

// The first day took Virac to be down all night, but its service came back that evening.
fn after_early_repair(scene: fn()) {
  with_files(virac_outage, bundles_header + surf_and_chat, () => {
    write_last_run(surf_and_chat_expiries, surf_allowance)
    scene()
  })
}

test "what was told stands, and the next in the queue is still owed its minutes" with scenarios {
  report = """
    0917, Virac
      Surf2: lost 18h
        was  2026-11-01 08:00 to 2026-11-03 08:00
        now  2026-11-01 08:00 to 2026-11-04 02:00
        plus 1024 MB for 2026-11-03 08:00 to 2026-11-04 02:00
      Chat1: lost 3h
        was  2026-11-03 08:00 to 2026-11-04 08:00
        now  2026-11-04 02:00 to 2026-11-05 05:00
      Notice: Sorry for the outage in Virac. Surf2 gets 18h back and lasts until 4 Nov 02:00, with 1024 MB a day for 1 extra day. Chat1 now starts 4 Nov 02:00, gets 3h back and lasts until 5 Nov 05:00.
    """
  after_early_repair(() => {
    write_file("outages", "{virac_outage}Virac,2026-11-04 10:00,2026-11-04 13:00")
    expect run_command("outages bundles {last_run_options}") == printed(report)
  })
}

test "the last run's allowances are canceled in order, if the bundle now has none" with scenarios {
  expiry =
    "0917,Surf2,2026-11-01 08:00,2026-11-03 08:00,2026-11-01 08:00,2026-11-05 02:00,2880,2520,2"
  days = ["2026-11-03 08:00,2026-11-04 08:00,1024", "2026-11-04 08:00,2026-11-05 02:00,1024"]
  after_early_repair(() => {
    write_file("bundles", "{bundles_header}0917,Virac,Surf2,hours,48,,2026-11-01 08:00,")
    write_last_run(expiry, "0917,Surf2,{days[1]}\n0917,Surf2,{days[0]}")
    expect rows_of("changes", last_run_options)
      == "0917,Surf2,cancel,{days[0]}\n0917,Surf2,cancel,{days[1]}\n"
  })
}

test "a longer delay cancels an allowance whose day is now a sold one" with scenarios {
  bundles = """
    0917,Virac,Surf1,hours,24,1024,2026-11-01 08:00,
    0917,Virac,Araw1,midnight,1,500,,Surf1
    """
  expiries = """
    0917,Surf1,2026-11-01 08:00,2026-11-02 08:00,2026-11-01 08:00,2026-11-02 10:00,1440,120,1
    0917,Araw1,2026-11-02 08:00,2026-11-03 00:00,2026-11-02 10:00,2026-11-04 00:00,960,0,1
    """
  allowances = """
    0917,Surf1,2026-11-02 08:00,2026-11-02 10:00,1024
    0917,Araw1,2026-11-03 00:00,2026-11-04 00:00,500
    """
  changes = """
    customer,bundle,action,from,until,mb
    0917,Surf1,move,2026-11-01 08:00,2026-11-03 08:00,
    0917,Surf1,resize,2026-11-02 08:00,2026-11-03 08:00,1024
    0917,Araw1,move,2026-11-03 08:00,2026-11-04 00:00,
    0917,Araw1,cancel,2026-11-03 00:00,2026-11-04 00:00,500
    """
  with_files(
    "{outages_header}Virac,2026-11-01 14:00,2026-11-02 14:00",
    bundles_header + bundles,
    () => {
      write_last_run(expiries, allowances)
      expect run_command("outages bundles {last_run_options} --csv changes") == printed(changes)
    },
  )
}

test "an expiry row is refused unless the bundles still give its purchase as it was sold"
    with scenarios {
  (sold, changed, problem) = each(
    ("Surf2", "Surf3", "0917's bundle Surf2 isn't among the bundles"),
    ("0917", "0918", "0917's bundle Surf2 isn't among the bundles"),
    ("08:00", "09:00", "the bundles now give 0917's bundle Surf2 an old_start of 2026-11-01 09:00"),
    (",48,", ",66,", "the bundles now give 0917's bundle Surf2 an old_expiry of 2026-11-04 02:00"),
  )
  after_early_repair(() => {
    write_file("bundles", bundles_header + surf_and_chat.replace(sold, changed))
    expect run_command("outages bundles {last_run_options} --csv changes")
      == refused(1, "expiries: {problem}, on line 2")
  })
}

test "a last run with another night is refused, even if its night ended at the same time"
    with scenarios {
  on_second_day(() => {
    expect run_command("outages bundles {second_day_options()} --night 23:00-06:00")
      == refused(1, "expiries: the bundles now give 0919's bundle Owl1 420 sold_minutes, on line 5")
  })
}

test "where the last run's tables disagree, the row's own file is named" with scenarios {
  after_early_repair(() => {
    write_last_run(surf_and_chat_expiries, "")
    expect run_command("outages bundles {last_run_options} --csv changes") == refused(
      1,
      "expiries: restored_days is 1, but 0917's bundle Surf2 has 0 allowance rows, on line 2",
    )

    write_last_run("", surf_allowance)
    expect run_command("outages bundles {last_run_options}")
      == refused(1, "allowances: 0917's bundle Surf2 has no expiry row, on line 2")
  })
}

// The last run had Owl1 delayed by two hours, but the row of the bundle ahead of it is missing, and
// the outage has been withdrawn.
fn after_withdrawn_delay(daily_mb: Str, scene: fn()) {
  bundles = """
    0917,Virac,Half,hours,12,,2026-11-01 09:00,
    0917,Virac,Owl1,night,1,{daily_mb},,Half
    """
  expiry = "0917,Owl1,2026-11-01 21:00,2026-11-02 06:00,2026-11-01 23:00,2026-11-02 23:00,480,0,0"
  with_files(
    "{outages_header}Virac,2026-10-01 10:00,2026-10-01 12:00",
    bundles_header + bundles,
    () => {
      write_last_run(expiry, "")
      scene()
    },
  )
}

test "a bundle keeps the expiry of a delay that it no longer has" with scenarios {
  after_withdrawn_delay(daily_mb: "", () => {
    expect run_command("outages bundles {last_run_options} --csv notices") == printed(
      "customer,notice\n0917,Sorry for the outage in Virac. Owl1 now lasts until 2 Nov 23:00."
    )
  })
}

test "a kept expiry can't give a night bundle an allowance for a night that it didn't lose"
    with scenarios {
  problem = "0917's bundle Owl1 would get more allowances than the nights that it lost"
  after_withdrawn_delay(daily_mb: "500", () => {
    expect run_command("outages bundles {last_run_options} --csv notices")
      == refused(1, "expiries: {problem}, on line 2")
  })
}

test "the last run needs both of its tables" with scenarios {
  after_early_repair(() => {
    result = run_command(
      "outages bundles {each("--last-expiries expiries", "--last-allowances allowances")}"
    )
    expect result.exit_code == 2 and result.stdout == ""
    expect result.stderr.contains("give both --last-expiries and --last-allowances, or neither")
    expect run_command("outages bundles --last-expiries expiries --last-allowances x")
      == refused(2, `"x": no such file or folder`)
  })
}

const storm_outages = """
  town,start,end
  Virac,2026-11-01 14:00,2026-11-03 08:00
  Naga,2026-11-02 09:00,2026-11-02 17:00
  """

const storm_bundles = """
  09170000001,Virac,Surf3,hours,72,1024,2026-11-01 08:00,
  09170000001,Virac,Chat1,hours,24,,,Surf3
  09170000002,Virac,Owl2,night,2,2048,2026-11-01 20:00,
  09170000003,Naga,Owl2,night,2,2048,2026-11-01 20:00,
  """

test "--sms shortens just the notices that are too long" with scenarios {
  notices = """
    customer,notice
    09170000001,Sorry for the outage in Virac. Surf3 lasts until 6 Nov 02:00. Chat1 lasts until 7 Nov 02:00.
    09170000002,"Sorry for the outage in Virac. Owl2 gets 16h back and lasts until 5 Nov 06:00, with 2048 MB a day for 2 extra days."
    09170000003,"No outage in Naga cost you bundle time, so your expiry stays the same."
    """
  with_files(storm_outages, bundles_header + storm_bundles, () => {
    expect run_command("outages bundles --sms --csv notices") == printed(notices)
  })
}

test "with --sms, the report shows what was sent" with scenarios {
  report = """
    09170000001, Virac
      Surf3: lost 42h
        was  2026-11-01 08:00 to 2026-11-04 08:00
        now  2026-11-01 08:00 to 2026-11-06 02:00
        plus 1024 MB for 2026-11-04 08:00 to 2026-11-05 08:00
        plus 1024 MB for 2026-11-05 08:00 to 2026-11-06 02:00
      Chat1: delayed
        was  2026-11-04 08:00 to 2026-11-05 08:00
        now  2026-11-06 02:00 to 2026-11-07 02:00
      Notice: Sorry for the outage in Virac. Surf3 lasts until 6 Nov 02:00. Chat1 lasts until 7 Nov 02:00.

    09170000002, Virac
      Owl2: lost 16h
        was  2026-11-01 20:00 to 2026-11-03 06:00
        now  2026-11-01 20:00 to 2026-11-05 06:00
        plus 2048 MB for 2026-11-03 20:00 to 2026-11-04 20:00
        plus 2048 MB for 2026-11-04 20:00 to 2026-11-05 06:00
      Notice: Sorry for the outage in Virac. Owl2 gets 16h back and lasts until 5 Nov 06:00, with 2048 MB a day for 2 extra days.

    09170000003, Naga
      Owl2: unchanged, expires 2026-11-03 06:00
      Notice: No outage in Naga cost you bundle time, so your expiry stays the same.
    """
  with_files(storm_outages, bundles_header + storm_bundles, () => {
    expect run_command("outages bundles --sms") == printed(report)
  })
}

test "--sms changes nothing in the other tables" with scenarios {
  changes = """
    customer,bundle,action,from,until,mb
    09170000001,Surf3,move,2026-11-01 08:00,2026-11-06 02:00,
    09170000001,Surf3,grant,2026-11-04 08:00,2026-11-05 08:00,1024
    09170000001,Surf3,grant,2026-11-05 08:00,2026-11-06 02:00,1024
    09170000001,Chat1,move,2026-11-06 02:00,2026-11-07 02:00,
    09170000002,Owl2,move,2026-11-01 20:00,2026-11-05 06:00,
    09170000002,Owl2,grant,2026-11-03 20:00,2026-11-04 20:00,2048
    09170000002,Owl2,grant,2026-11-04 20:00,2026-11-05 06:00,2048
    """
  with_files(storm_outages, bundles_header + storm_bundles, () => {
    expect run_command("outages bundles --sms --csv changes") == printed(changes)
    for table in ["expiries", "allowances"] {
      expect output_for("--sms --csv {table}") == output_for("--csv {table}")
    }
  })
}

test "a notice of exactly 160 code points fits an SMS" with scenarios {
  outages = "{outages_header}Parañaque,2026-11-01 14:00,2026-11-01 16:00"
  bundles = """
    09170000001,Parañaque,Surf3,hours,72,,2026-11-01 08:00,
    09170000001,Parañaque,Unli All-Net Call Text 20,hours,24,,,Surf3
    09170000002,Parañaque,Surf3,hours,72,,2026-11-01 08:00,
    09170000002,Parañaque,Unli All-Net Call Text 200,hours,24,,,Surf3
    """
  notices = """
    customer,notice
    09170000001,Sorry for the outage in Parañaque. Surf3 gets 2h back and lasts until 4 Nov 10:00. Unli All-Net Call Text 20 now starts 4 Nov 10:00 and lasts until 5 Nov 10:00.
    09170000002,Sorry for the outage in Parañaque. Surf3 lasts until 4 Nov 10:00. Unli All-Net Call Text 200 lasts until 5 Nov 10:00.
    """
  with_files(outages, bundles_header + bundles, () => {
    expect run_command("outages bundles --sms --csv notices") == printed(notices)
  })
}

test "a shortened notice keeps its numbers, midnights and years" with scenarios {
  bundles = """
    09170000001,Virac,Araw2,midnight,2,500,2026-12-20 09:00,,T1
    09170000001,Virac,Araw2,midnight,2,500,2026-12-29 18:00,,T2
    09170000001,Virac,Surf1,hours,24,1024,,T2,T3
    """
  notices = """
    customer,notice
    09170000001,Sorry for the outage in Virac. Araw2 #2 lasts until the end of 31 Dec. Surf1 lasts until the end of 1 Jan 2027. Repairs are still going on.
    """
  with_files("{outages_header}Virac,2026-12-30 10:00,", header_with_ids + bundles, () => {
    expect run_command(`outages bundles --sms --down-until "2026-12-31 08:00" --csv notices`)
      == printed(notices)
  })
}

const unrepaired_outage = outages_header + "Virac,2026-11-01 14:00,"

// A Virac customer's queue of this many one-day bundles.
fn queue_rows(customer: Str, count: Int) -> Text {
  names = ["Surf1", "Chat1", "Call1", "Play1", "Work1", "Game1"]
  var rows = "{customer},Virac,Surf1,hours,24,,2026-11-01 08:00,\n"
  for at in 1..count {
    rows.add("{customer},Virac,{names[at]},hours,24,,,{names[at - 1]}\n")
  }

  rows
}

test "a longer queue's text loses the apology, and then the closing" with scenarios {
  bundles =
    queue_rows("09170000001", 3) + queue_rows("09170000002", 4) + queue_rows("09170000003", 5)
  notices = """
    customer,notice
    09170000001,Sorry for the outage in Virac. Surf1 lasts until 3 Nov 02:00. Chat1 lasts until 4 Nov 02:00. Call1 lasts until 5 Nov 02:00. Repairs are still going on.
    09170000002,Surf1 lasts until 3 Nov 02:00. Chat1 lasts until 4 Nov 02:00. Call1 lasts until 5 Nov 02:00. Play1 lasts until 6 Nov 02:00. Repairs are still going on.
    09170000003,Surf1 lasts until 3 Nov 02:00. Chat1 lasts until 4 Nov 02:00. Call1 lasts until 5 Nov 02:00. Play1 lasts until 6 Nov 02:00. Work1 lasts until 7 Nov 02:00.
    """
  with_files(unrepaired_outage, bundles_header + bundles, () => {
    expect run_command("outages bundles {down_until("02 08:00")} --sms --csv notices")
      == printed(notices)
  })
}

test "a second text has its own row in the table, and its own line in the report" with scenarios {
  first = "Surf1 lasts until 3 Nov 02:00. Chat1 lasts until 4 Nov 02:00. "
    + "Call1 lasts until 5 Nov 02:00. Play1 lasts until 6 Nov 02:00. Work1 lasts until 7 Nov 02:00."
  second = "Game1 lasts until 8 Nov 02:00. Repairs are still going on."
  with_files(unrepaired_outage, bundles_header + queue_rows("0917", 6), () => {
    expect run_command("outages bundles {down_until("02 08:00")} --sms --csv notices")
      == printed("customer,notice\n0917,{first}\n0917,{second}")
    expect run_command("outages bundles {down_until("02 08:00")} --sms").stdout
      .ends_with("2026-11-08 02:00\n  Notice: {first}\n  Notice: {second}\n")
  })
}

test "with --sms and a last run, only those with changes are texted" with scenarios {
  bundles = """
    {storm_bundles}
    09170000004,Naga,Araw2,midnight,2,500,2026-11-01 18:00,
    09170000004,Naga,Surf1,hours,24,1024,,Araw2
    """
  expiries = """
    09170000001,Surf3,2026-11-01 08:00,2026-11-04 08:00,2026-11-01 08:00,2026-11-06 02:00,4320,2520,2
    09170000001,Chat1,2026-11-04 08:00,2026-11-05 08:00,2026-11-06 02:00,2026-11-07 02:00,1440,0,0
    09170000002,Owl2,2026-11-01 20:00,2026-11-03 06:00,2026-11-01 20:00,2026-11-05 06:00,960,960,2
    09170000003,Owl2,2026-11-01 20:00,2026-11-03 06:00,2026-11-01 20:00,2026-11-03 06:00,960,0,0
    09170000004,Araw2,2026-11-01 18:00,2026-11-03 00:00,2026-11-01 18:00,2026-11-04 00:00,1800,480,1
    09170000004,Surf1,2026-11-03 00:00,2026-11-04 00:00,2026-11-04 00:00,2026-11-05 00:00,1440,0,0
    """
  allowances = """
    09170000001,Surf3,2026-11-04 08:00,2026-11-05 08:00,1024
    09170000001,Surf3,2026-11-05 08:00,2026-11-06 02:00,1024
    09170000002,Owl2,2026-11-03 20:00,2026-11-04 20:00,2048
    09170000002,Owl2,2026-11-04 20:00,2026-11-05 06:00,2048
    09170000004,Araw2,2026-11-03 00:00,2026-11-04 00:00,500
    """
  notices = """
    customer,notice
    09170000001,Sorry for the outage in Virac. Surf3 lasts until 7 Nov 02:00. Chat1 lasts until 8 Nov 02:00. Repairs are still going on.
    09170000002,"Sorry for the outage in Virac. Owl2 gets 24h back and lasts until 6 Nov 06:00, with 2048 MB a day for 2 extra days. Repairs are still going on."
    """
  options = "--sms {down_until("04 08:00")} {last_run_options}"
  with_files(daily_example_outages, bundles_header + bundles, () => {
    write_last_run(expiries, allowances)
    expect run_command("outages bundles {options} --csv notices") == printed(notices)
  })
}

test "a notice that nothing changed keeps its opening, and loses its closing" with scenarios {
  town = "Barangay San Isidro Village in the Municipality of Virac in Catanduanes"
  bundles = "{bundles_header}09170000001,{town},Surf1,hours,24,,2026-10-30 08:00,"
  notice = "No outage in {town} cost you bundle time, so your expiry stays the same."
  with_files("{outages_header}{town},2026-11-01 14:00,", bundles, () => {
    expect run_command("outages bundles {down_until("02 08:00")} --sms --csv notices")
      == printed("customer,notice\n09170000001,\"{notice}\"")
  })
}

test "README.md shows the example's first notice, before and after it's shortened" with scenarios {
  with_example(() => {
    lines = output_for(each("", "--sms")).lines().map(line => "{line}")
    notice = lines.filter_map(line => line.strip_prefix("  Notice: "))[0]
    expect readme.contains("\n\n{indented([notice])}\n")
  })
}

test "--sms takes no value" with scenarios {
  with_example(() => {
    expect run_command("--sms outages bundles").exit_code == 0
    expect run_command("outages bundles --sms={each("160", "true")}").exit_code == 2
  })
}

test "the last run's expiries are refused with the allowances of the day before" with scenarios {
  expiries = """
    09170000001,Surf3,2026-11-01 08:00,2026-11-04 08:00,2026-11-01 08:00,2026-11-08 02:00,4320,5400,3
    09170000004,Araw2,2026-11-01 18:00,2026-11-03 00:00,2026-11-01 18:00,2026-11-04 00:00,1800,480,1

    """
  allowances = """
    09170000001,Surf3,2026-11-04 08:00,2026-11-05 08:00,1024
    09170000001,Surf3,2026-11-05 08:00,2026-11-06 08:00,1024
    09170000001,Surf3,2026-11-06 08:00,2026-11-07 02:00,1024
    09170000004,Araw2,2026-11-03 00:00,2026-11-04 00:00,500

    """
  options = "{down_until("06 08:00")} {last_run_options}"
  problem =
    "an allowance must last 24 hours, or less if it ends at its new_expiry, 2026-11-08 02:00"
  with_files(daily_example_outages, bundles_header + surf_and_araw, () => {
    write_last_run(expiries, allowances)
    expect run_command("outages bundles {options} --csv changes")
      == refused(1, "allowances: {problem}, on line 4")
  })
}

test "a purchase's last allowance may end before its expiry" with scenarios {
  outages = """
    town,start,end
    Virac,2026-11-01 14:00,2026-11-01 16:00
    Virac,2026-11-03 06:00,2026-11-03 12:00
    """
  bundles = "{bundles_header}09170000001,Virac,Surf1,hours,24,1024,2026-11-01 08:00,"
  with_files(outages, bundles, () => {
    write_last_run(
      "09170000001,Surf1,2026-11-01 08:00,2026-11-02 08:00,2026-11-01 08:00,2026-11-03 14:00,1440,1800,1\n",
      "09170000001,Surf1,2026-11-02 08:00,2026-11-03 08:00,1024\n",
    )
    expect rows_of("changes", last_run_options)
      == "09170000001,Surf1,grant,2026-11-03 08:00,2026-11-03 14:00,1024\n"
  })
}

test "a blank end is refused once another row has finished its outage" with scenarios {
  outages = """
    town,start,end
    Naga,2026-11-02 09:00,2026-11-02 17:00
    Virac,2026-11-01 14:00,
    VIRAC,2026-11-01 14:00,2026-11-01 15:00
    """
  problem = "end is blank, but another row with this town and start has an end, "
    + "so one of the two must go"
  with_files(outages, bundles_header + surf_and_araw, () => {
    expect run_command("outages bundles {down_until("10 08:00")} --csv notices")
      == refused(1, "outages: {problem}, on line 3")
  })
}

test "a blank end is accepted twice, and beside a row of another start or town" with scenarios {
  outages = """
    town,start,end,remark
    Virac,2026-11-01 14:00,,"wind, rain, floods, no power"
    Virac,2026-11-01 14:00,,
    Virac,2026-11-01 13:59,2026-11-01 15:00,
    Naga,2026-11-01 14:00,2026-11-01 19:00,"the ""Centro"" mast"
    """
  changes = """
    customer,bundle,action,from,until,mb
    09170000001,Surf3,move,2026-11-01 08:00,2026-11-05 02:01,
    09170000001,Surf3,grant,2026-11-04 08:00,2026-11-05 02:01,1024
    09170000004,Araw2,move,2026-11-01 18:00,2026-11-04 00:00,
    09170000004,Araw2,grant,2026-11-03 00:00,2026-11-04 00:00,500
    """
  with_files(outages, bundles_header + surf_and_araw, () => {
    expect run_command("outages bundles {down_until("02 08:00")} --csv changes") == printed(changes)
  })
}

const cut_short = "the table doesn't end with a line break, so it may have been cut short"

test "allowances that have lost their last two bytes are refused" with scenarios {
  expiries = """
    09170000001,Surf3,2026-11-01 08:00,2026-11-04 08:00,2026-11-01 08:00,2026-11-06 02:00,4320,2520,2
    09170000004,Araw2,2026-11-01 18:00,2026-11-03 00:00,2026-11-01 18:00,2026-11-04 00:00,1800,480,1

    """
  allowances = """
    customer,bundle,from,until,mb
    09170000001,Surf3,2026-11-04 08:00,2026-11-05 08:00,1024
    09170000001,Surf3,2026-11-05 08:00,2026-11-06 02:00,1024
    09170000004,Araw2,2026-11-03 00:00,2026-11-04 00:00,50
    """
  with_files(daily_example_outages, bundles_header + surf_and_araw, () => {
    write_last_run(expiries, "")
    write_file("allowances", allowances)
    expect run_command("outages bundles {second_day_options()} --csv changes")
      == refused(1, "allowances: {cut_short}, on line 4")
  })
}

test "wherever a table is cut within a line, it's refused as cut short, with that line"
    with scenarios {
  set_time_limit(120s)
  table = each("expiries", "allowances")
  ending = each("\n", "\r\n")
  first = down_until("03 08:00")
  with_files(daily_example_outages, bundles_header + surf_and_araw, () => {
    write_last_run(rows_of("expiries", first), rows_of("allowances", first))
    whole = output_for("{first} --csv {table}").replace("\n", ending)
    var line = 1
    for size, byte in whole.bytes {
      if size == 0 or whole[size - 1] != '\n' {
        write_file("{table}", whole[..size])
        expect run_command("outages bundles {second_day_options()} --csv changes")
          == refused(1, "{table}: {cut_short}, on line {line}")
      }

      if byte == '\n' { line += 1 }
    }

    write_file("{table}", whole)
    expect rows_of("changes", "{first} {last_run_options}") == ""
  })
}

test "an expiry that doesn't fit after a long name goes whole into the next text" with scenarios {
  promo = "Super Sulit Weekend Promo with Unlimited Calls and Texts to All Networks plus "
    + "Open Access Data and Free Video Streaming for Families"
  bundles = """
    09170000001,Virac,{promo} Today,hours,24,,2026-11-13 08:00,,T1
    09170000001,Virac,Chat1,hours,24,,,T1,T2
    09170000002,Virac,{promo} A,hours,24,,2026-11-13 08:00,,T3
    """
  notices = """
    customer,notice
    09170000001,{promo} Today
    09170000001,lasts until 14 Nov 20:30. Chat1 lasts until 15 Nov 20:30.
    09170000002,{promo} A lasts until 14 Nov 20:30.
    """
  outages = "{outages_header}Virac,2026-11-13 09:00,2026-11-13 21:30"
  with_files(outages, header_with_ids + bundles, () => {
    expect run_command("outages bundles --sms --csv notices") == printed(notices)
  })
}

fn write_storm(storm: Storm) {
  write_file("outages", storm.outages_file())
  write_file("bundles", storm.bundles_file())
}

// Writes the storm's files as a user would, who takes out each blank row that has to be refused.
fn enter(take storm: Storm) -> Storm {
  var entered = storm
  loop {
    write_storm(entered)
    stale = entered.first_stale_row() else return entered
    result = run_command("outages bundles {entered.options()}")
    expect result.exit_code == 1 and result.stdout == ""
    expect result.stderr.ends_with("one of the two must go, on line {stale + 2}\n")
    _ = entered.outages.remove(stale)
  }
}

fn expect_output(options: Str, expected: Expected) {
  expect rows_of("expiries", options, expected.warnings) == expected.expiries
  expect rows_of("allowances", options, expected.warnings) == expected.allowances
  expect rows_of("notices", options, expected.warnings) == expected.notices
  expect rows_of("changes", options, expected.warnings) == expected.changes
  expect output_for(options, expected.warnings) == expected.report
  expect rows_of("notices", "{options} --sms", expected.warnings) == expected.sms_notices
  expect output_for("{options} --sms", expected.warnings) == expected.sms_report
}

test "all the output matches a model that goes a minute at a time" (storm: Storm) with scenarios {
  with_empty_disk(() => {
    entered = enter(storm)
    expect_output(entered.options(), entered.expected())
  })
}

type Revisions = List<Revision> where 1 <= it.size <= 3

test "each later run matches the model, as reports change and more is bought" (
  first: Storm,
  revisions: Revisions,
) with scenarios {
  set_time_limit(120s)
  with_empty_disk(() => {
    var storm = enter(first), expected = storm.with_fewer_purchases().expected()
    for revision in revisions {
      write_last_run(expected.expiries, expected.allowances)
      storm = enter(storm.revised(revision))
      expected = storm.expected(expected.stories)
      expect_output("{storm.options()} {last_run_options}", expected)
    }
  })
}

// Applies one day's changes, and leaves that run's tables as the last run.
fn run_day(edit carrier: Carrier, storm: Storm, last_run: Str) {
  write_storm(storm)
  options = "{storm.options()} {last_run}"
  warnings = run_command("outages bundles {options}").stderr
  expiries = rows_of("expiries", options, warnings)
  allowances = rows_of("allowances", options, warnings)
  carrier.sell(expiries)
  carrier.apply(rows_of("changes", options, warnings))
  expect carrier == Carrier.of(expiries, allowances)

  write_last_run(expiries, allowances)
  again = "{storm.options()} {last_run_options}"
  expect rows_of("changes", again, warnings) == "" and rows_of("notices", again, warnings) == ""
  expect rows_of("expiries", again, warnings) == expiries
}

test "applying each day's changes leaves that day's tables, and a repeated run has nothing to add" (
  first: Storm,
  revisions: Revisions,
) with scenarios {
  set_time_limit(120s)
  with_empty_disk(() => {
    var carrier = Carrier.of("", ""), storm = enter(first)
    run_day(edit carrier, storm.with_fewer_purchases(), "")
    for revision in revisions {
      storm = enter(storm.revised(revision))
      run_day(edit carrier, storm, last_run_options)
    }
  })
}
