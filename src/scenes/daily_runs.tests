// What a run changes, and whom it texts, given the last run.
import server/scenarios { run_command, write_file }
import ../main { down_until, last_run_options, printed, rows_of, with_files, write_last_run }
import ../samples { bundles_header, header_with_ids, outages_header }
import ./fixtures {
  after_early_repair, after_withdrawn_delay, on_first_day, on_second_day, second_day_options,
  virac_outage,
}

test "with no last run, the changes are from the bundles as they were sold" with scenarios {
  changes = """
    customer,bundle,action,from,until,mb
    0917,Surf2,move,2026-11-01 08:00,2026-11-04 02:00,
    0917,Surf2,grant,2026-11-03 08:00,2026-11-04 02:00,1024
    0917,Chat1,move,2026-11-04 02:00,2026-11-05 02:00,
    0918,Araw2,move,2026-11-01 18:00,2026-11-04 00:00,
    0918,Araw2,grant,2026-11-03 00:00,2026-11-04 00:00,500
    """
  on_first_day(() => {
    expect run_command("outages bundles {down_until("02 08:00")} --csv changes") == printed(changes)
  })
}

test "the second day's changes are only what the first day didn't give" with scenarios {
  changes = """
    customer,bundle,action,from,until,mb
    0917,Surf2,move,2026-11-01 08:00,2026-11-05 02:00,
    0917,Surf2,resize,2026-11-03 08:00,2026-11-04 08:00,1024
    0917,Surf2,grant,2026-11-04 08:00,2026-11-05 02:00,1024
    0917,Chat1,move,2026-11-05 02:00,2026-11-06 02:00,
    0920,Go1,move,2026-11-02 06:00,2026-11-04 08:00,
    """
  on_second_day(() => {
    expect run_command("outages bundles {second_day_options()} --csv changes") == printed(changes)
  })
}

test "on the second day, only those with changes are texted, and with their totals" with scenarios {
  notices = """
    customer,notice
    0917,"Sorry for the outage in Virac. Surf2 gets 42h back and lasts until 5 Nov 02:00, with 1024 MB a day for 2 extra days. Chat1 now starts 5 Nov 02:00 and lasts until 6 Nov 02:00. Repairs are still going on."
    0920,Sorry for the outage in Virac. Go1 gets 26h back and lasts until 4 Nov 08:00. Repairs are still going on.
    """
  on_second_day(() => {
    expect run_command("outages bundles {second_day_options()} --csv notices") == printed(notices)
    expect run_command("outages bundles {second_day_options()}").stdout.count("  Notice: ") == 4
  })
}

test "tables with no rows are still a last run, so someone who lost nothing isn't texted"
    with scenarios {
  on_first_day(() => {
    write_last_run("", "")
    notices = run_command(
      "outages bundles {down_until("02 08:00")} {last_run_options} --csv notices"
    ).stdout
    expect notices.lines().map(line => "{line.cut(',').0}") == ["customer", "0917", "0918"]
  })
}

test "what was told stands, and the next in the queue is still owed its minutes" with scenarios {
  report = """
    0917, Virac
      Surf2: lost 18h
        was  2026-11-01 08:00 to 2026-11-03 08:00
        now  2026-11-01 08:00 to 2026-11-04 02:00
        plus 1024 MB for 2026-11-03 08:00 to 2026-11-04 02:00
      Chat1: lost 3h
        was  2026-11-03 08:00 to 2026-11-04 08:00
        now  2026-11-04 02:00 to 2026-11-05 05:00
      Notice: Sorry for the outage in Virac. Surf2 gets 18h back and lasts until 4 Nov 02:00, with 1024 MB a day for 1 extra day. Chat1 now starts 4 Nov 02:00, gets 3h back and lasts until 5 Nov 05:00.
    """
  after_early_repair(() => {
    write_file("outages", "{virac_outage}Virac,2026-11-04 10:00,2026-11-04 13:00")
    expect run_command("outages bundles {last_run_options}") == printed(report)
  })
}

test "a bundle keeps the expiry of a delay that it no longer has" with scenarios {
  report = """
    0917, Virac
      Half: unchanged, expires 2026-11-01 21:00
      Owl1: delayed
        was  2026-11-01 21:00 to 2026-11-02 06:00
        now  2026-11-01 21:00 to 2026-11-02 23:00
      Notice: Sorry for the outage in Virac. Owl1 now lasts until 2 Nov 23:00.
    """
  after_withdrawn_delay(daily_mb: "", () => {
    expect run_command("outages bundles {last_run_options}") == printed(report)
    expect run_command("outages bundles {last_run_options} --csv notices") == printed(
      "customer,notice\n0917,Sorry for the outage in Virac. Owl1 now lasts until 2 Nov 23:00."
    )
  })
}

test "the last run's allowances are canceled in order, if the bundle now has none" with scenarios {
  expiry =
    "0917,Surf2,2026-11-01 08:00,2026-11-03 08:00,2026-11-01 08:00,2026-11-05 02:00,2880,2520,2"
  days = ["2026-11-03 08:00,2026-11-04 08:00,1024", "2026-11-04 08:00,2026-11-05 02:00,1024"]
  after_early_repair(() => {
    write_file("bundles", "{bundles_header}0917,Virac,Surf2,hours,48,,2026-11-01 08:00,")
    write_last_run(expiry, "0917,Surf2,{days[1]}\n0917,Surf2,{days[0]}")
    expect rows_of("changes", last_run_options)
      == "0917,Surf2,cancel,{days[0]}\n0917,Surf2,cancel,{days[1]}\n"
  })
}

test "an allowance whose size is corrected is canceled, and granted anew" with scenarios {
  day = "2026-11-02 08:00,2026-11-02 14:00"
  with_files(
    virac_outage,
    "{bundles_header}091,Virac,Surf1,hours,24,1024,2026-11-01 08:00,",
    () => {
      write_last_run(
        "091,Surf1,2026-11-01 08:00,2026-11-02 08:00,2026-11-01 08:00,2026-11-02 14:00,1440,360,1",
        "091,Surf1,{day},500",
      )
      expect rows_of("changes", last_run_options)
        == "091,Surf1,cancel,{day},500\n091,Surf1,grant,{day},1024\n"
    },
  )
}

test "a longer delay cancels an allowance whose day is now a sold one" with scenarios {
  bundles = """
    0917,Virac,Surf1,hours,24,1024,2026-11-01 08:00,
    0917,Virac,Araw1,midnight,1,500,,Surf1
    """
  expiries = """
    0917,Surf1,2026-11-01 08:00,2026-11-02 08:00,2026-11-01 08:00,2026-11-02 10:00,1440,120,1
    0917,Araw1,2026-11-02 08:00,2026-11-03 00:00,2026-11-02 10:00,2026-11-04 00:00,960,0,1
    """
  allowances = """
    0917,Surf1,2026-11-02 08:00,2026-11-02 10:00,1024
    0917,Araw1,2026-11-03 00:00,2026-11-04 00:00,500
    """
  changes = """
    customer,bundle,action,from,until,mb
    0917,Surf1,move,2026-11-01 08:00,2026-11-03 08:00,
    0917,Surf1,resize,2026-11-02 08:00,2026-11-03 08:00,1024
    0917,Araw1,move,2026-11-03 08:00,2026-11-04 00:00,
    0917,Araw1,cancel,2026-11-03 00:00,2026-11-04 00:00,500
    """
  with_files(
    "{outages_header}Virac,2026-11-01 14:00,2026-11-02 14:00",
    bundles_header + bundles,
    () => {
      write_last_run(expiries, allowances)
      expect run_command("outages bundles {last_run_options} --csv changes") == printed(changes)
    },
  )
}

test "a purchase's last allowance may end before its expiry" with scenarios {
  outages = """
    town,start,end
    Virac,2026-11-01 14:00,2026-11-01 16:00
    Virac,2026-11-03 06:00,2026-11-03 12:00
    """
  bundles = "{bundles_header}09170000001,Virac,Surf1,hours,24,1024,2026-11-01 08:00,"
  with_files(outages, bundles, () => {
    write_last_run(
      "09170000001,Surf1,2026-11-01 08:00,2026-11-02 08:00,2026-11-01 08:00,2026-11-03 14:00,1440,1800,1\n",
      "09170000001,Surf1,2026-11-02 08:00,2026-11-03 08:00,1024\n",
    )
    expect rows_of("changes", last_run_options)
      == "09170000001,Surf1,grant,2026-11-03 08:00,2026-11-03 14:00,1024\n"
  })
}

test "names that need quotes are read back from the last run's tables" with scenarios {
  bundle = `"+63,917",Virac,Go,hours,24,5,2026-11-01 08:00,,"=T ""5"", Plús"`
  with_files(virac_outage, header_with_ids + bundle, () => {
    for table in ["expiries", "allowances"] {
      write_file("{table}", run_command("outages bundles --csv {table}").stdout)
    }

    expect run_command("outages bundles {last_run_options} --csv changes")
      == printed("customer,bundle,action,from,until,mb")
  })
}
