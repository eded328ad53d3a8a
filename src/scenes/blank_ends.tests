// Outages that are still going on, and --down-until.
import server/scenarios { run_command }
import ../main { down_until, printed, refused, with_files }
import ../samples { bundles_header }
import ./fixtures { on_first_day, surf_and_araw }

test "every notice in a town that's still down says that repairs are going on" with scenarios {
  notices = """
    customer,notice
    0917,"Sorry for the outage in Virac. Surf2 gets 18h back and lasts until 4 Nov 02:00, with 1024 MB a day for 1 extra day. Chat1 now starts 4 Nov 02:00 and lasts until 5 Nov 02:00. Repairs are still going on."
    0918,"Sorry for the outage in Naga. Araw2 gets 2h back and lasts until the end of 3 Nov, with 500 MB a day for 1 extra day."
    0919,"No outage in Virac cost you bundle time, so your expiry stays the same. Repairs are still going on."
    """
  on_first_day(() => {
    expect run_command("outages bundles {down_until("02 08:00")} --csv notices") == printed(notices)
  })
}

test "a blank end needs --down-until, with a whole time" with scenarios {
  on_first_day(() => {
    expect run_command("outages bundles")
      == refused(1, "outages: end: must be a time such as 2026-11-01 18:30, on line 2")
    expect run_command("outages bundles --down-until 2026-11-02").exit_code == 2
  })
}

test "a blank end is refused once another row has finished its outage" with scenarios {
  outages = """
    town,start,end
    Naga,2026-11-02 09:00,2026-11-02 17:00
    Virac,2026-11-01 14:00,
    VIRAC,2026-11-01 14:00,2026-11-01 15:00
    """
  problem = "end is blank, but another row with this town and start has an end, "
    + "so one of the two must go"
  with_files(outages, bundles_header + surf_and_araw, () => {
    expect run_command("outages bundles {down_until("10 08:00")} --csv notices")
      == refused(1, "outages: {problem}, on line 3")
  })
}

test "a blank end is accepted twice, and beside a row of another start or town" with scenarios {
  outages = """
    town,start,end,remark
    Virac,2026-11-01 14:00,,"wind, rain, floods, no power"
    Virac,2026-11-01 14:00,,
    Virac,2026-11-01 13:59,2026-11-01 15:00,
    Naga,2026-11-01 14:00,2026-11-01 19:00,"the ""Centro"" mast"
    """
  changes = """
    customer,bundle,action,from,until,mb
    09170000001,Surf3,move,2026-11-01 08:00,2026-11-05 02:01,
    09170000001,Surf3,grant,2026-11-04 08:00,2026-11-05 02:01,1024
    09170000004,Araw2,move,2026-11-01 18:00,2026-11-04 00:00,
    09170000004,Araw2,grant,2026-11-03 00:00,2026-11-04 00:00,500
    """
  with_files(outages, bundles_header + surf_and_araw, () => {
    expect run_command("outages bundles {down_until("02 08:00")} --csv changes") == printed(changes)
  })
}
