09170000001, Virac
  Surf3: lost 12h 30m
    was  2026-11-01 08:00 to 2026-11-04 08:00
    now  2026-11-01 08:00 to 2026-11-04 20:30
    plus 1024 MB for 2026-11-04 08:00 to 2026-11-04 20:30
  Chat1: delayed
    was  2026-11-04 08:00 to 2026-11-05 08:00
    now  2026-11-04 20:30 to 2026-11-05 20:30
  Notice: Sorry for the outage in Virac. Surf3 gets 12h 30m back and lasts until 4 Nov 20:30, with 1024 MB a day for 1 extra day. Chat1 now starts 4 Nov 20:30 and lasts until 5 Nov 20:30.

09170000002, Virac
  Owl2: lost 2h 30m
    was  2026-11-01 20:00 to 2026-11-03 06:00
    now  2026-11-01 20:00 to 2026-11-04 00:30
    plus 2048 MB for 2026-11-03 20:00 to 2026-11-04 00:30
  Notice: Sorry for the outage in Virac. Owl2 gets 2h 30m back and lasts until 4 Nov 00:30, with 2048 MB a day for 1 extra day.

09170000003, Naga
  Owl2: unchanged, expires 2026-11-03 06:00
  Notice: No outage in Naga cost you bundle time, so your expiry stays the same.

09170000004, Naga
  Araw2: lost 8h
    was  2026-11-01 18:00 to 2026-11-03 00:00
    now  2026-11-01 18:00 to 2026-11-04 00:00
    plus 500 MB for 2026-11-03 00:00 to 2026-11-04 00:00
  Notice: Sorry for the outage in Naga. Araw2 gets 8h back and lasts until the end of 3 Nov, with 500 MB a day for 1 extra day.
