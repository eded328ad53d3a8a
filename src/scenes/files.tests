// Files that are odd, wrong or missing, and output that can't be written.
import server/scenarios { CommandResult, run_command, start_command, write_file }
import ../main {
  example_bundles, example_outages, example_report, refused, with_example, with_files,
}
import ../samples { bundles_header, line_break_refusal, outages_header }
import ./fixtures { surf_and_araw }

test "files saved by a spreadsheet, with a byte order mark and CR LF, read the same"
    with scenarios {
  with_files(
    "\u{feff}{example_outages.replace("\n", "\r\n")}",
    "\u{feff}{example_bundles.replace("\n", "\r\n")}",
    () => {
      expect run_command("outages bundles") == CommandResult { stdout: example_report }
    },
  )
}

test "a file that isn't UTF-8 is refused" with scenarios {
  with_example(() => {
    write_file("outages", concat(["{outages_header}Para", [0xf1], "aque"]))
    expect run_command("outages bundles") == refused(2, `"outages": it isn't UTF-8 text`)
  })
}

test "a file that's missing or wrong is named" with scenarios {
  with_example(() => {
    expect run_command("outages x --csv expiries") == refused(2, `"x": no such file or folder`)
    expect run_command("bundles outages --csv expiries")
      == refused(1, `bundles: the header has no column "end", on line 1`)
  })
}

test "an outage with a mistyped year is refused, whether or not its town has customers"
    with scenarios {
  row = each("Virac,2026-11-01 14:00,2062-11-01 20:00", "Bato,2026-11-01 14:00,2027-04-30 14:01")
  with_files("{example_outages}{row}\n", example_bundles, () => {
    expect run_command("outages bundles")
      == refused(1, "outages: an outage can't be longer than 180 days, on line 6")
  })
}

test "ditto marks in three extra columns don't hide an outage" with scenarios {
  outages = """
    town,start,end,cause,crew,status
    Naga,2026-11-02 09:00,2026-11-02 17:00,wind,A,fixed
    Virac,2026-11-01 14:00,2026-11-01 15:00,",","
    Virac,2026-11-02 08:00,2026-11-03 08:00,",","
    """
  with_files(outages, bundles_header + surf_and_araw, () => {
    expect run_command("outages bundles --csv notices")
      == refused(1, "outages: {line_break_refusal}, on line 3")
  })
}

test "nothing is printed if the last customer can't be settled" with scenarios {
  with_files(
    example_outages,
    "{example_bundles}0918,Naga,Late,hours,1,,9999-12-31 23:00,\n",
    () => {
      expect run_command("outages bundles --csv expiries")
        == refused(1, "bundles: 0918's bundle Late would end after the year 9999")
    },
  )
}

test "a reader that goes away ends the tool with 141" with scenarios {
  with_example(() => {
    process = start_command("outages bundles --csv expiries")
    process.close_output()
    expect process.wait_for_exit(1m) == 141
  })
}
