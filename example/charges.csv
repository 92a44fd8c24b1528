unit,date,amount
A-101,2026-10-01,120.00
A-101,2026-11-01,120.00
A-101,2026-12-01,120.00
A-101,2027-01-01,120.00
A-102,2026-11-01,120.00
A-102,2026-12-15,120.00
B-201,2026-11-01,85.00
B-201,2026-12-01,85.00
B-201,2027-01-01,85.00
B-202,2026-12-01,85.00
B-203,2026-12-01,85.00
C-301,2026-11-01,200.00
