town,start,end
Virac,2026-11-01 14:00,2026-11-01 23:00
Virac,2026-11-01 20:00,2026-11-02 00:30
Virac,2026-11-04 10:00,2026-11-04 12:00
Naga,2026-11-02 09:00,2026-11-02 17:00
