// The outages, bundles and last runs that several subjects start from.
import ../samples { outages_header }

// Six hours, on the first afternoon.
pub const virac_outage = outages_header + "Virac,2026-11-01 14:00,2026-11-01 20:00\n"

pub const surf_and_araw = """
  09170000001,Virac,Surf3,hours,72,1024,2026-11-01 08:00,
  09170000004,Naga,Araw2,midnight,2,500,2026-11-01 18:00,

  """
