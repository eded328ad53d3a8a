// Runs the real main on a simulated machine. This file has the helpers for that, and the tests of
// the example. The other tests of the whole command are in scenes/, with a file for each subject.
import server/scenarios { CommandResult, run_command, write_file }
import ./samples { allowances_header, as_printed, expiries_header }

pub const example_outages: Str = embed "../example/outages.csv"
pub const example_bundles: Str = embed "../example/bundles.csv"
pub const daily_example_outages: Str = embed "../example/still-down.csv"
const readme: Str = embed "../README.md"
pub const example_report: Str = embed "../example/report.txt"

pub fn with_empty_disk(scene: fn()) { scenarios.run(main, autostart: false, scene) }

// The two files are called "outages" and "bundles".
pub fn with_files(outages: Str, bundles: Str, scene: fn()) {
  files = [("outages", outages.bytes), ("bundles", bundles.bytes)]
  scenarios.run(main, autostart: false, files: files, scene)
}

pub fn with_example(scene: fn()) { with_files(example_outages, example_bundles, scene) }

// The time is a day and a clock in November 2026, as in samples.tests.
pub fn down_until(time: Str) -> Text { "--down-until '2026-11-{time}'" }

pub const last_run_options = "--last-expiries expiries --last-allowances allowances"

// `expiries` and `allowances` are rows, without their headers.
pub fn write_last_run(expiries: Str, allowances: Str) {
  write_file("expiries", as_printed(expiries_header, expiries.lines()))
  write_file("allowances", as_printed(allowances_header, allowances.lines()))
}

pub fn printed(lines: Str) -> CommandResult { CommandResult { stdout: "{lines}\n" } }

pub fn refused(exit_code: u8, message: Str) -> CommandResult {
  CommandResult { exit_code, stderr: "extend-bundles: {message}\n" }
}

// What a run prints, which has to succeed with just these warnings.
pub fn output_for(options: Str, warnings: Str = "") -> Text {
  result = run_command("outages bundles {options}")
  expect result.exit_code == 0
  expect result.stderr == warnings
  result.stdout
}

// The same, for a table without its header.
pub fn rows_of(table: Str, options: Str, warnings: Str = "") -> Text {
  output_for("{options} --csv {table}", warnings).cut('\n').1 else panic("a table has a header")
}

test "the example's report" with scenarios {
  with_example(() => {
    expect run_command("outages bundles") == CommandResult { stdout: example_report }
  })
}

test "the example's new expiry times" with scenarios {
  expected = """
    customer,bundle,old_start,old_expiry,new_start,new_expiry,sold_minutes,lost_minutes,restored_days
    09170000001,Surf3,2026-11-01 08:00,2026-11-04 08:00,2026-11-01 08:00,2026-11-04 20:30,4320,750,1
    09170000001,Chat1,2026-11-04 08:00,2026-11-05 08:00,2026-11-04 20:30,2026-11-05 20:30,1440,0,0
    09170000002,Owl2,2026-11-01 20:00,2026-11-03 06:00,2026-11-01 20:00,2026-11-04 00:30,960,150,1
    09170000003,Owl2,2026-11-01 20:00,2026-11-03 06:00,2026-11-01 20:00,2026-11-03 06:00,960,0,0
    09170000004,Araw2,2026-11-01 18:00,2026-11-03 00:00,2026-11-01 18:00,2026-11-04 00:00,1800,480,1
    """
  with_example(() => {
    expect run_command("outages bundles --csv expiries") == printed(expected)
  })
}

test "the example's restored allowances" with scenarios {
  expected = """
    customer,bundle,from,until,mb
    09170000001,Surf3,2026-11-04 08:00,2026-11-04 20:30,1024
    09170000002,Owl2,2026-11-03 20:00,2026-11-04 00:30,2048
    09170000004,Araw2,2026-11-03 00:00,2026-11-04 00:00,500
    """
  with_example(() => {
    expect run_command("outages bundles --csv allowances") == printed(expected)
  })
}

test "each customer has one notice, quoted as CSV needs" with scenarios {
  with_example(() => {
    lines = run_command("outages bundles --csv notices").stdout.lines().map(line => "{line}")
    expect lines.size == 5 and lines[0] == "customer,notice"
    expect lines[3]
      == `09170000003,"No outage in Naga cost you bundle time, so your expiry stays the same."`
  })
}

fn indented(lines: [Str]) -> Text { lines.map(line => "    {line}\n").join("") }

test "README.md shows an entry of the example's report" {
  entry = example_report.split_text("\n\n").get(1) else panic("there's a second customer")
  expect readme.contains("\n\n{indented(entry.lines())}\n")
}

test "the two days in README.md give the changes that it shows" with scenarios {
  first = down_until("03 08:00")
  with_files(daily_example_outages, example_bundles, () => {
    changes = output_for("{first} --csv changes")
    expect readme.contains("\n\n{indented(changes.lines()[..5])}\n")

    write_last_run(rows_of("expiries", first), rows_of("allowances", first))
    second = "{down_until("04 08:00")} {last_run_options}"
    expect readme.contains("\n\n{indented(output_for("{second} --csv changes").lines())}\n")
  })
}

test "README.md shows the example's first notice, before and after it's shortened" with scenarios {
  with_example(() => {
    lines = output_for(each("", "--sms")).lines().map(line => "{line}")
    notice = lines.filter_map(line => line.strip_prefix("  Notice: "))[0]
    expect readme.contains("\n\n{indented([notice])}\n")
  })
}
