// The outages, bundles and last runs that several subjects start from.
import ../main { down_until, last_run_options, with_files, write_last_run }
import ../samples { bundles_header, outages_header }

// Six hours, on the first afternoon.
pub const virac_outage = outages_header + "Virac,2026-11-01 14:00,2026-11-01 20:00\n"

pub const surf_and_araw = """
  09170000001,Virac,Surf3,hours,72,1024,2026-11-01 08:00,
  09170000004,Naga,Araw2,midnight,2,500,2026-11-01 18:00,

  """

const first_day_outages = outages_header + """
  Virac,2026-11-01 14:00,
  Naga,2026-11-01 19:00,2026-11-01 21:00
  """

const first_day_bundles = bundles_header + """
  0917,Virac,Surf2,hours,48,1024,2026-11-01 08:00,
  0917,Virac,Chat1,hours,24,,,Surf2
  0918,Naga,Araw2,midnight,2,500,2026-11-01 18:00,
  0919,Virac,Owl1,night,1,2048,2026-10-31 20:00,
  """

pub fn on_first_day(scene: fn()) { with_files(first_day_outages, first_day_bundles, scene) }

pub const surf_and_chat = """
  0917,Virac,Surf2,hours,48,1024,2026-11-01 08:00,
  0917,Virac,Chat1,hours,24,,,Surf2
  """

// What the first day's run, with Virac down until 08:00 on the 2nd, said of those two bundles.
pub const surf_and_chat_expiries = """
  0917,Surf2,2026-11-01 08:00,2026-11-03 08:00,2026-11-01 08:00,2026-11-04 02:00,2880,1080,1
  0917,Chat1,2026-11-03 08:00,2026-11-04 08:00,2026-11-04 02:00,2026-11-05 02:00,1440,0,0
  """

pub const surf_allowance = "0917,Surf2,2026-11-03 08:00,2026-11-04 02:00,1024"

pub fn second_day_options() -> Text { "{down_until("03 08:00")} {last_run_options}" }

// Virac is still down, and someone there has bought a bundle since the first day.
pub fn on_second_day(scene: fn()) {
  expiries = """
    {surf_and_chat_expiries}
    0918,Araw2,2026-11-01 18:00,2026-11-03 00:00,2026-11-01 18:00,2026-11-04 00:00,1800,120,1
    0919,Owl1,2026-10-31 20:00,2026-11-01 06:00,2026-10-31 20:00,2026-11-01 06:00,480,0,0
    """
  bundles = "{first_day_bundles}\n0920,Virac,Go1,hours,24,,2026-11-02 06:00,"
  with_files(first_day_outages, bundles, () => {
    write_last_run(expiries, "{surf_allowance}\n0918,Araw2,2026-11-03 00:00,2026-11-04 00:00,500")
    scene()
  })
}

// The first day took Virac to be down all night, but its service came back that evening.
pub fn after_early_repair(scene: fn()) {
  with_files(virac_outage, bundles_header + surf_and_chat, () => {
    write_last_run(surf_and_chat_expiries, surf_allowance)
    scene()
  })
}

// The last run had Owl1 delayed by two hours, but the row of the bundle ahead of it is missing, and
// the outage has been withdrawn.
pub fn after_withdrawn_delay(daily_mb: Str, scene: fn()) {
  bundles = """
    0917,Virac,Half,hours,12,,2026-11-01 09:00,
    0917,Virac,Owl1,night,1,{daily_mb},,Half
    """
  expiry = "0917,Owl1,2026-11-01 21:00,2026-11-02 06:00,2026-11-01 23:00,2026-11-02 23:00,480,0,0"
  with_files(
    "{outages_header}Virac,2026-10-01 10:00,2026-10-01 12:00",
    bundles_header + bundles,
    () => {
      write_last_run(expiry, "")
      scene()
    },
  )
}
