town,start,end
Virac,2026-11-01 14:00,
Naga,2026-11-02 09:00,2026-11-02 17:00
