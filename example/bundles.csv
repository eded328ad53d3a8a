customer,town,bundle,kind,length,daily_mb,start,behind
09170000001,Virac,Surf3,hours,72,1024,2026-11-01 08:00,
09170000001,Virac,Chat1,hours,24,,,Surf3
09170000002,Virac,Owl2,night,2,2048,2026-11-01 20:00,
09170000003,Naga,Owl2,night,2,2048,2026-11-01 20:00,
09170000004,Naga,Araw2,midnight,2,500,2026-11-01 18:00,
