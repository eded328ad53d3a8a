// What one run prints, in the report and the tables.
import server/scenarios { CommandResult, run_command }
import ../main { printed, with_example, rows_of, with_files }
import ../samples { bundles_header, header_with_ids, outages_header }
import ./fixtures { virac_outage }

test "the report has a start that moved, each allowance and a second queue" with scenarios {
  outages = """
    town,start,end
    Virac,2026-11-01 09:00,2026-11-01 10:00
    Virac,2026-11-02 08:00,2026-11-03 10:00
    """
  bundles = """
    0917,Virac,Owl,night,1,,,Chat
    0917,Virac,Chat,hours,2,,2026-11-01 08:00,
    0917,Virac,Surf,hours,72,500,2026-11-01 12:00,
    """
  expected = """
    0917, Virac
      Chat: lost 1h
        was  2026-11-01 08:00 to 2026-11-01 10:00
        now  2026-11-01 08:00 to 2026-11-01 11:00
      Owl: delayed
        was  2026-11-01 10:00 to 2026-11-02 06:00
        now  2026-11-01 11:00 to 2026-11-02 06:00
      Surf: lost 26h
        was  2026-11-01 12:00 to 2026-11-04 12:00
        now  2026-11-01 12:00 to 2026-11-05 14:00
        plus 500 MB for 2026-11-04 12:00 to 2026-11-05 12:00
        plus 500 MB for 2026-11-05 12:00 to 2026-11-05 14:00
    """
  notice = "Sorry for the outage in Virac. Chat gets 1h back and lasts until 1 Nov 11:00. "
    + "Owl now starts 1 Nov 11:00 and lasts until 2 Nov 06:00. "
    + "Surf gets 26h back and lasts until 5 Nov 14:00, with 500 MB a day for 2 extra days."
  with_files(outages, bundles_header + bundles, () => {
    expect run_command("outages bundles") == printed("{expected}\n  Notice: {notice}")
  })
}

test "--night sets the hours in which night bundles work" with scenarios {
  with_example(() => {
    expect run_command("outages bundles --night 00:00-05:00 --csv expiries").stdout.contains(
      "09170000002,Owl2,2026-11-01 20:00,2026-11-03 05:00,2026-11-01 20:00,2026-11-04 00:30,600,30,1\n"
    )
    expect run_command("outages bundles --night 22:00-30:00").exit_code == 2
  })
}

test "a night bundle loses the overlapping reports in its own night once, and no others"
    with scenarios {
  outages = """
    Virac,2026-11-01 10:00,2026-11-01 16:00
    Virac,2026-11-02 01:00,2026-11-02 03:00
    Virac,2026-11-02 02:00,2026-11-02 04:00
    Virac,2026-11-03 01:00,2026-11-03 01:30
    """
  bundles = """
    091,Virac,Owl1,night,1,500,2026-11-01 08:00,
    092,Virac,Surf1,hours,24,,2026-11-01 08:00,
    """
  expiries = """
    091,Owl1,2026-11-01 08:00,2026-11-02 05:00,2026-11-01 08:00,2026-11-03 03:30,300,210,1
    092,Surf1,2026-11-01 08:00,2026-11-02 08:00,2026-11-01 08:00,2026-11-02 17:00,1440,540,0
    """
  with_files(outages_header + outages, bundles_header + bundles, () => {
    expect rows_of("expiries", "--night 00:00-05:00") == "{expiries}\n"
  })
}

test "each purchase of the same promo is extended" with scenarios {
  bundles = """
    091,Virac,Surf1,hours,24,500,,T2,T3
    091,Virac,Surf1,hours,24,500,2026-10-31 08:00,,
    091,Virac,Surf1,hours,24,500,,Surf1,T2
    092,Virac,Surf1,hours,24,500,2026-11-01 08:00,,T2
    """
  report = """
    091, Virac
      Surf1: unchanged, expires 2026-11-01 08:00
      Surf1 (T2): lost 6h
        was  2026-11-01 08:00 to 2026-11-02 08:00
        now  2026-11-01 08:00 to 2026-11-02 14:00
        plus 500 MB for 2026-11-02 08:00 to 2026-11-02 14:00
      Surf1 (T3): delayed
        was  2026-11-02 08:00 to 2026-11-03 08:00
        now  2026-11-02 14:00 to 2026-11-03 14:00
      Notice: Sorry for the outage in Virac. Surf1 #2 gets 6h back and lasts until 2 Nov 14:00, with 500 MB a day for 1 extra day. Surf1 #3 now starts 2 Nov 14:00 and lasts until 3 Nov 14:00.

    092, Virac
      Surf1 (T2): lost 6h
        was  2026-11-01 08:00 to 2026-11-02 08:00
        now  2026-11-01 08:00 to 2026-11-02 14:00
        plus 500 MB for 2026-11-02 08:00 to 2026-11-02 14:00
      Notice: Sorry for the outage in Virac. Surf1 gets 6h back and lasts until 2 Nov 14:00, with 500 MB a day for 1 extra day.
    """
  expiries = """
    customer,bundle,old_start,old_expiry,new_start,new_expiry,sold_minutes,lost_minutes,restored_days
    091,Surf1,2026-10-31 08:00,2026-11-01 08:00,2026-10-31 08:00,2026-11-01 08:00,1440,0,0
    091,T2,2026-11-01 08:00,2026-11-02 08:00,2026-11-01 08:00,2026-11-02 14:00,1440,360,1
    091,T3,2026-11-02 08:00,2026-11-03 08:00,2026-11-02 14:00,2026-11-03 14:00,1440,0,0
    092,T2,2026-11-01 08:00,2026-11-02 08:00,2026-11-01 08:00,2026-11-02 14:00,1440,360,1
    """
  with_files(virac_outage, header_with_ids + bundles, () => {
    expect run_command("outages bundles") == printed(report)
    expect run_command("outages bundles --csv expiries") == printed(expiries)
  })
}

test "allowances go by id, after outage rows that together pass 180 days" with scenarios {
  outages = """
    town,start,end
    Virac,2026-11-01 14:00,2027-04-30 14:00
    Virac,2027-04-30 14:00,2027-05-01 14:00
    """
  with_files(
    outages,
    "{header_with_ids}091,Virac,Surf1,hours,24,500,2026-11-01 08:00,,T1\n",
    () => {
      expect run_command("outages bundles --csv allowances")
        == printed("customer,bundle,from,until,mb\n091,T1,2027-05-01 08:00,2027-05-02 08:00,500")
    },
  )
}

test "a delayed night bundle that loses a night and a quarter gets two allowances" with scenarios {
  outages = """
    town,start,end
    Virac,2026-11-01 10:00,2026-11-01 12:00
    Virac,2026-11-02 01:00,2026-11-02 03:00
    Virac,2026-11-02 22:00,2026-11-03 06:00
    """
  bundles = """
    091,Virac,Half,hours,12,,2026-11-01 09:00,
    091,Virac,Owl1,night,1,500,,Half
    """
  report = """
    091, Virac
      Half: lost 2h
        was  2026-11-01 09:00 to 2026-11-01 21:00
        now  2026-11-01 09:00 to 2026-11-01 23:00
      Owl1: lost 10h
        was  2026-11-01 21:00 to 2026-11-02 06:00
        now  2026-11-01 23:00 to 2026-11-04 01:00
        plus 500 MB for 2026-11-02 23:00 to 2026-11-03 23:00
        plus 500 MB for 2026-11-03 23:00 to 2026-11-04 01:00
      Notice: Sorry for the outage in Virac. Half gets 2h back and lasts until 1 Nov 23:00. Owl1 now starts 1 Nov 23:00, gets 10h back and lasts until 4 Nov 01:00, with 500 MB a day for 2 extra days.
    """
  with_files(outages, bundles_header + bundles, () => {
    expect run_command("outages bundles") == printed(report)
  })
}

test "a table gives names back as they were, quoted only as CSV needs" with scenarios {
  names = `+63917,"Go ""5"", Plus"`
  bundle = `+63917,Virac,"Go ""5"", Plus",hours,24,5,2026-11-01 08:00,`
  outage = "Virac,2026-11-01 09:00,2026-11-01 10:00\n"
  with_files(outages_header + outage, bundles_header + bundle, () => {
    expect run_command("outages bundles --csv allowances")
      == printed("customer,bundle,from,until,mb\n{names},2026-11-02 08:00,2026-11-02 09:00,5")
  })
}

test "with no customers, the report is empty and a table has just its header" with scenarios {
  with_files(outages_header, bundles_header, () => {
    expect run_command("outages bundles") == CommandResult {}
    expect run_command("outages bundles --csv notices") == printed("customer,notice")
  })
}
