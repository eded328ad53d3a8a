// Notices that are shortened by --sms.
import server/scenarios { run_command }
import ../main {
  daily_example_outages, down_until, last_run_options, output_for, printed, with_example,
  with_files, write_last_run,
}
import ../samples { bundles_header, header_with_ids, outages_header }

test "--sms takes no value" with scenarios {
  with_example(() => {
    expect run_command("--sms outages bundles").exit_code == 0
    expect run_command("outages bundles --sms={each("160", "true")}").exit_code == 2
  })
}

const storm_outages = """
  town,start,end
  Virac,2026-11-01 14:00,2026-11-03 08:00
  Naga,2026-11-02 09:00,2026-11-02 17:00
  """

const storm_bundles = """
  09170000001,Virac,Surf3,hours,72,1024,2026-11-01 08:00,
  09170000001,Virac,Chat1,hours,24,,,Surf3
  09170000002,Virac,Owl2,night,2,2048,2026-11-01 20:00,
  09170000003,Naga,Owl2,night,2,2048,2026-11-01 20:00,
  """

test "--sms shortens just the notices that are too long" with scenarios {
  notices = """
    customer,notice
    09170000001,Sorry for the outage in Virac. Surf3 lasts until 6 Nov 02:00. Chat1 lasts until 7 Nov 02:00.
    09170000002,"Sorry for the outage in Virac. Owl2 gets 16h back and lasts until 5 Nov 06:00, with 2048 MB a day for 2 extra days."
    09170000003,"No outage in Naga cost you bundle time, so your expiry stays the same."
    """
  with_files(storm_outages, bundles_header + storm_bundles, () => {
    expect run_command("outages bundles --sms --csv notices") == printed(notices)
  })
}

test "with --sms, the report shows what was sent" with scenarios {
  report = """
    09170000001, Virac
      Surf3: lost 42h
        was  2026-11-01 08:00 to 2026-11-04 08:00
        now  2026-11-01 08:00 to 2026-11-06 02:00
        plus 1024 MB for 2026-11-04 08:00 to 2026-11-05 08:00
        plus 1024 MB for 2026-11-05 08:00 to 2026-11-06 02:00
      Chat1: delayed
        was  2026-11-04 08:00 to 2026-11-05 08:00
        now  2026-11-06 02:00 to 2026-11-07 02:00
      Notice: Sorry for the outage in Virac. Surf3 lasts until 6 Nov 02:00. Chat1 lasts until 7 Nov 02:00.

    09170000002, Virac
      Owl2: lost 16h
        was  2026-11-01 20:00 to 2026-11-03 06:00
        now  2026-11-01 20:00 to 2026-11-05 06:00
        plus 2048 MB for 2026-11-03 20:00 to 2026-11-04 20:00
        plus 2048 MB for 2026-11-04 20:00 to 2026-11-05 06:00
      Notice: Sorry for the outage in Virac. Owl2 gets 16h back and lasts until 5 Nov 06:00, with 2048 MB a day for 2 extra days.

    09170000003, Naga
      Owl2: unchanged, expires 2026-11-03 06:00
      Notice: No outage in Naga cost you bundle time, so your expiry stays the same.
    """
  with_files(storm_outages, bundles_header + storm_bundles, () => {
    expect run_command("outages bundles --sms") == printed(report)
  })
}

test "--sms changes nothing in the other tables" with scenarios {
  changes = """
    customer,bundle,action,from,until,mb
    09170000001,Surf3,move,2026-11-01 08:00,2026-11-06 02:00,
    09170000001,Surf3,grant,2026-11-04 08:00,2026-11-05 08:00,1024
    09170000001,Surf3,grant,2026-11-05 08:00,2026-11-06 02:00,1024
    09170000001,Chat1,move,2026-11-06 02:00,2026-11-07 02:00,
    09170000002,Owl2,move,2026-11-01 20:00,2026-11-05 06:00,
    09170000002,Owl2,grant,2026-11-03 20:00,2026-11-04 20:00,2048
    09170000002,Owl2,grant,2026-11-04 20:00,2026-11-05 06:00,2048
    """
  with_files(storm_outages, bundles_header + storm_bundles, () => {
    expect run_command("outages bundles --sms --csv changes") == printed(changes)
    for table in ["expiries", "allowances"] {
      expect output_for("--sms --csv {table}") == output_for("--csv {table}")
    }
  })
}

test "with --sms and a last run, only those with changes are texted" with scenarios {
  bundles = """
    {storm_bundles}
    09170000004,Naga,Araw2,midnight,2,500,2026-11-01 18:00,
    09170000004,Naga,Surf1,hours,24,1024,,Araw2
    """
  expiries = """
    09170000001,Surf3,2026-11-01 08:00,2026-11-04 08:00,2026-11-01 08:00,2026-11-06 02:00,4320,2520,2
    09170000001,Chat1,2026-11-04 08:00,2026-11-05 08:00,2026-11-06 02:00,2026-11-07 02:00,1440,0,0
    09170000002,Owl2,2026-11-01 20:00,2026-11-03 06:00,2026-11-01 20:00,2026-11-05 06:00,960,960,2
    09170000003,Owl2,2026-11-01 20:00,2026-11-03 06:00,2026-11-01 20:00,2026-11-03 06:00,960,0,0
    09170000004,Araw2,2026-11-01 18:00,2026-11-03 00:00,2026-11-01 18:00,2026-11-04 00:00,1800,480,1
    09170000004,Surf1,2026-11-03 00:00,2026-11-04 00:00,2026-11-04 00:00,2026-11-05 00:00,1440,0,0
    """
  allowances = """
    09170000001,Surf3,2026-11-04 08:00,2026-11-05 08:00,1024
    09170000001,Surf3,2026-11-05 08:00,2026-11-06 02:00,1024
    09170000002,Owl2,2026-11-03 20:00,2026-11-04 20:00,2048
    09170000002,Owl2,2026-11-04 20:00,2026-11-05 06:00,2048
    09170000004,Araw2,2026-11-03 00:00,2026-11-04 00:00,500
    """
  notices = """
    customer,notice
    09170000001,Sorry for the outage in Virac. Surf3 lasts until 7 Nov 02:00. Chat1 lasts until 8 Nov 02:00. Repairs are still going on.
    09170000002,"Sorry for the outage in Virac. Owl2 gets 24h back and lasts until 6 Nov 06:00, with 2048 MB a day for 2 extra days. Repairs are still going on."
    """
  options = "--sms {down_until("04 08:00")} {last_run_options}"
  with_files(daily_example_outages, bundles_header + bundles, () => {
    write_last_run(expiries, allowances)
    expect run_command("outages bundles {options} --csv notices") == printed(notices)
  })
}

test "a notice of exactly 160 code points fits an SMS" with scenarios {
  outages = "{outages_header}Parañaque,2026-11-01 14:00,2026-11-01 16:00"
  bundles = """
    09170000001,Parañaque,Surf3,hours,72,,2026-11-01 08:00,
    09170000001,Parañaque,Unli All-Net Call Text 20,hours,24,,,Surf3
    09170000002,Parañaque,Surf3,hours,72,,2026-11-01 08:00,
    09170000002,Parañaque,Unli All-Net Call Text 200,hours,24,,,Surf3
    """
  notices = """
    customer,notice
    09170000001,Sorry for the outage in Parañaque. Surf3 gets 2h back and lasts until 4 Nov 10:00. Unli All-Net Call Text 20 now starts 4 Nov 10:00 and lasts until 5 Nov 10:00.
    09170000002,Sorry for the outage in Parañaque. Surf3 lasts until 4 Nov 10:00. Unli All-Net Call Text 200 lasts until 5 Nov 10:00.
    """
  with_files(outages, bundles_header + bundles, () => {
    expect run_command("outages bundles --sms --csv notices") == printed(notices)
  })
}

test "a shortened notice keeps its numbers, midnights and years" with scenarios {
  bundles = """
    09170000001,Virac,Araw2,midnight,2,500,2026-12-20 09:00,,T1
    09170000001,Virac,Araw2,midnight,2,500,2026-12-29 18:00,,T2
    09170000001,Virac,Surf1,hours,24,1024,,T2,T3
    """
  notices = """
    customer,notice
    09170000001,Sorry for the outage in Virac. Araw2 #2 lasts until the end of 31 Dec. Surf1 lasts until the end of 1 Jan 2027. Repairs are still going on.
    """
  with_files("{outages_header}Virac,2026-12-30 10:00,", header_with_ids + bundles, () => {
    expect run_command(`outages bundles --sms --down-until "2026-12-31 08:00" --csv notices`)
      == printed(notices)
  })
}

const unrepaired_outage = outages_header + "Virac,2026-11-01 14:00,"

// A Virac customer's queue of this many one-day bundles.
fn queue_rows(customer: Str, count: Int) -> Text {
  names = ["Surf1", "Chat1", "Call1", "Play1", "Work1", "Game1"]
  var rows = "{customer},Virac,Surf1,hours,24,,2026-11-01 08:00,\n"
  for at in 1..count {
    rows.add("{customer},Virac,{names[at]},hours,24,,,{names[at - 1]}\n")
  }

  rows
}

test "a longer queue's text loses the apology, and then the closing" with scenarios {
  bundles =
    queue_rows("09170000001", 3) + queue_rows("09170000002", 4) + queue_rows("09170000003", 5)
  notices = """
    customer,notice
    09170000001,Sorry for the outage in Virac. Surf1 lasts until 3 Nov 02:00. Chat1 lasts until 4 Nov 02:00. Call1 lasts until 5 Nov 02:00. Repairs are still going on.
    09170000002,Surf1 lasts until 3 Nov 02:00. Chat1 lasts until 4 Nov 02:00. Call1 lasts until 5 Nov 02:00. Play1 lasts until 6 Nov 02:00. Repairs are still going on.
    09170000003,Surf1 lasts until 3 Nov 02:00. Chat1 lasts until 4 Nov 02:00. Call1 lasts until 5 Nov 02:00. Play1 lasts until 6 Nov 02:00. Work1 lasts until 7 Nov 02:00.
    """
  with_files(unrepaired_outage, bundles_header + bundles, () => {
    expect run_command("outages bundles {down_until("02 08:00")} --sms --csv notices")
      == printed(notices)
  })
}

test "a second text has its own row in the table, and its own line in the report" with scenarios {
  first = "Surf1 lasts until 3 Nov 02:00. Chat1 lasts until 4 Nov 02:00. "
    + "Call1 lasts until 5 Nov 02:00. Play1 lasts until 6 Nov 02:00. Work1 lasts until 7 Nov 02:00."
  second = "Game1 lasts until 8 Nov 02:00. Repairs are still going on."
  with_files(unrepaired_outage, bundles_header + queue_rows("0917", 6), () => {
    expect run_command("outages bundles {down_until("02 08:00")} --sms --csv notices")
      == printed("customer,notice\n0917,{first}\n0917,{second}")
    expect run_command("outages bundles {down_until("02 08:00")} --sms").stdout
      .ends_with("2026-11-08 02:00\n  Notice: {first}\n  Notice: {second}\n")
  })
}

test "further texts go on numbering a promo, and count the purchase that didn't change"
    with scenarios {
  var bundles = "{header_with_ids}091,Virac,Go,hours,24,,2026-10-31 08:00,,T0\n"
  for at in 1..=6 { bundles.add("091,Virac,Go,hours,24,,,T{at - 1},T{at}\n") }
  notices = """
    customer,notice
    091,Go #2 lasts until 2 Nov 11:00. Go #3 lasts until 3 Nov 11:00. Go #4 lasts until 4 Nov 11:00. Go #5 lasts until 5 Nov 11:00. Go #6 lasts until 6 Nov 11:00.
    091,Go #7 lasts until 7 Nov 11:00. Repairs are still going on.
    """
  with_files(unrepaired_outage, bundles, () => {
    expect run_command("outages bundles --sms {down_until("01 17:00")} --csv notices")
      == printed(notices)
  })
}

test "a notice that nothing changed keeps its opening, and loses its closing" with scenarios {
  town = "Barangay San Isidro Village in the Municipality of Virac in Catanduanes"
  bundles = "{bundles_header}09170000001,{town},Surf1,hours,24,,2026-10-30 08:00,"
  notice = "No outage in {town} cost you bundle time, so your expiry stays the same."
  with_files("{outages_header}{town},2026-11-01 14:00,", bundles, () => {
    expect run_command("outages bundles {down_until("02 08:00")} --sms --csv notices")
      == printed("customer,notice\n09170000001,\"{notice}\"")
  })
}

test "an expiry that doesn't fit after a long name goes whole into the next text" with scenarios {
  promo = "Super Sulit Weekend Promo with Unlimited Calls and Texts to All Networks plus "
    + "Open Access Data and Free Video Streaming for Families"
  bundles = """
    09170000001,Virac,{promo} Today,hours,24,,2026-11-13 08:00,,T1
    09170000001,Virac,Chat1,hours,24,,,T1,T2
    09170000002,Virac,{promo} A,hours,24,,2026-11-13 08:00,,T3
    """
  notices = """
    customer,notice
    09170000001,{promo} Today
    09170000001,lasts until 14 Nov 20:30. Chat1 lasts until 15 Nov 20:30.
    09170000002,{promo} A lasts until 14 Nov 20:30.
    """
  outages = "{outages_header}Virac,2026-11-13 09:00,2026-11-13 21:30"
  with_files(outages, header_with_ids + bundles, () => {
    expect run_command("outages bundles --sms --csv notices") == printed(notices)
  })
}
