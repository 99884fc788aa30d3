reference,date,fund,amount,purpose
budget 2022,2022-01-10,general,5000,
budget 2027,2026-11-20,general,75000,
legacy,2025-03-02,ashby-bequest,45000,glass
