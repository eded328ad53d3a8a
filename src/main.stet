// The command: reads the files, settles every customer, and prints the results.
import cli
import csv
import io
import system
import ./customers
import ./last_expiries { LastExpiries }
import ./last_run { LastRun, Refusal }
import ./outages { Outages }
import ./report
import ./settlement { Settlement, settle }
import ./sheet { Invalid, Time }
import ./tables { Table }
import ./towns
import ./window { Window, usual_night }

// No row of any file is used if it spans lines, since others could be hidden in it.
claim before csv.Reader.decode(reader, _) {
  every cell in reader.row { not cell.has('\n') and not cell.has('\r') }
}

// Extends prepaid bundles by the service time lost in a storm.
data Options {
  outages: cli.File,  // CSV with town, start, end
  // CSV with customer, town, bundle, kind, length, daily_mb, start, behind, and maybe purchase_id
  bundles: cli.File,
  night: Window = usual_night,  // when night bundles work
  down_until: Time?,            // the end of each outage whose end is blank
  last_expiries: cli.File?,     // the expiries table of the last run that was applied
  last_allowances: cli.File?,   // that run's allowances table
  is_sms: Bool,                 // shorten notices to 160 characters
  table: Table?,                // print one table in place of the report
}
  where (last_expiries is none) == (last_allowances is none),
    "give both --last-expiries and --last-allowances, or neither"

Options is cli.Cli {
  outages as "OUTAGES",
  bundles as "BUNDLES",
  night as "--night FROM-TO",
  down_until as "--down-until TIME",
  is_sms as "--sms",
  table as "--csv"
}

data LastRunFiles { expiries: cli.File, allowances: cli.File }

fn Options.last_run_files(self) -> LastRunFiles? {
  LastRunFiles { expiries: try @last_expiries, allowances: try @last_allowances }
}

data Failure { exit_code: u8, message: Text }

fn mistake_in(file: cli.File, mistake: Invalid) -> Failure {
  Failure { exit_code: 1, message: "{file}: {mistake.message}" }
}

fn read_text(file: cli.File) -> Text {
  io.read_text(file.path()) catch e { fail Failure { exit_code: 2, message: "{e}" } }
}

fn read_file<T: Owned>(file: cli.File, parse: fn(Str) -> T fails Invalid) -> T {
  text = read_text(file)
  parse(text) catch e { fail mistake_in(file, e) }
}

fn settle_everyone(options: Options, outages: Outages, expiries: LastExpiries) -> List<Settlement> {
  read_file(options.bundles, text => {
    customers.parse(text).map(customer => settle(customer, outages, options.night, expiries))
  })
}

fn settle_after_last_run(
  options: Options,
  outages: Outages,
  files: LastRunFiles,
) -> (List<Settlement>, LastRun?) {
  expiries = read_file(files.expiries, text => LastExpiries.parse(text))
  settlements = settle_everyone(options, outages, expiries)
  last_run = LastRun.of(
    expiries,
    settlements,
    options.night,
    () => read_text(files.allowances),
  ) catch Refusal(refusal) {
    fail match refusal {
      :in_expiries(mistake) => mistake_in(files.expiries, mistake)
      :in_allowances(mistake) => mistake_in(files.allowances, mistake)
    }
  }

  (settlements, last_run)
}

fn print_table(table: Table, settlements: [Settlement], last_run: LastRun?, is_sms: Bool) {
  claim if succeeds {
    io.printed()
      == "{table.header}\n".bytes
        + settlements.flat_map(each => table.rows(each, last_run, is_sms).bytes)
  }

  io.with_stdout(add => {
    add("{table.header}\n")
    for settlement in settlements { add(table.rows(settlement, last_run, is_sms)) }
  })
}

fn print_report(first: Settlement, rest: [Settlement], is_sms: Bool) {
  claim if succeeds {
    io.printed()
      == report.for_customer(first, is_sms).bytes
        + rest.flat_map(each => "\n{report.for_customer(each, is_sms)}".bytes)
  }

  io.with_stdout(add => {
    add(report.for_customer(first, is_sms))
    for settlement in rest { add("\n{report.for_customer(settlement, is_sms)}") }
  })
}

fn print_results(settlements: [Settlement], table: Table?, last_run: LastRun?, is_sms: Bool) {
  // It prints each customer once, in order, and nothing else.
  claim if succeeds and table is some(chosen) {
    io.printed()
      == "{chosen.header}\n".bytes
        + settlements.flat_map(each => chosen.rows(each, last_run, is_sms).bytes)
  }

  claim if succeeds and table is none and settlements.size > 0 {
    io.printed()
      == report.for_customer(settlements[0], is_sms).bytes
        + settlements[1..].flat_map(each => "\n{report.for_customer(each, is_sms)}".bytes)
  }

  {
    if table is some(chosen) {
      print_table(chosen, settlements, last_run, is_sms)
    } else if settlements.size > 0 {
      print_report(settlements[0], settlements[1..], is_sms)
    }
  } catch e {
    fail Failure { exit_code: 3, message: "the output is incomplete: {e}" }
  }
}

// A misspelled town would otherwise leave its customers with nothing, and nobody would know.
//
// A log line puts quotes around a name that isn't one plain word. The first warning is left to do
// that, but the second has to give the town just as the bundles spell it, so it's `unquoted_line`.
fn warn(unmatched: towns.Unmatched) {
  for town in unmatched.without_customers {
    Log.line("extend-bundles: warning: {town} has outages but no customers")
  }

  for _, headcount in unmatched.without_outages {
    noun = if headcount.customers == 1 { "customer" } else { "customers" }
    warning = "{headcount.town} has {headcount.customers} {noun} but no outages"
    Log.line("extend-bundles: warning: {system.unquoted_line(warning)}")
  }
}

// Everyone is settled before anything is printed, so bad input never leaves half a result.
fn run(options: Options) {
  claim if succeeds { print_results returned _ and print_results.calls.size == 1 }

  // What's printed is each customer who was read, settled by the outages, the night and the last
  // expiries that were given.
  claim before print_results(settlements, table, _, is_sms) {
    table == options.table
      and is_sms == options.is_sms
      and last Outages.parse(_, options.down_until) returned storm
      and last customers.parse returned everyone
      and settlements.size == everyone.size
      and if options.last_expiries is none {
        every at, customer in everyone {
          settlements[at] == settle(customer, storm, options.night, LastExpiries.empty())
        }
      } else {
        last LastExpiries.parse returned told and every at, customer in everyone {
          settlements[at] == settle(customer, storm, options.night, told)
        }
      }
  }

  // There's a last run only if one was given, and it has been checked against these results.
  claim before print_results(settlements, _, last_run, _) {
    if options.last_expiries is none {
      last_run is none
    } else {
      last LastExpiries.parse returned told
        and last LastRun.of(told, settlements, options.night, _) returned checked
        and last_run == checked
    }
  }

  outages = read_file(options.outages, text => Outages.parse(text, options.down_until))
  (settlements, last_run) = match options.last_run_files() {
    some(files) => settle_after_last_run(options, outages, files)
    none => (settle_everyone(options, outages, LastExpiries.empty()), none)
  }

  warn(towns.unmatched(outages, settlements.map(settlement => settlement.town)))
  print_results(settlements, options.table, last_run, options.is_sms)
}

fn main() -> u8 {
  options = cli.read<Options>("extend-bundles") catch e { return cli.report(e) }
  run(options) catch e {
    return io.report(e.exit_code, "extend-bundles: {system.unquoted_line(e.message)}")
  }

  0
}
