unit,date,amount
A-101,2026-12-10,40.00
A-102,2027-01-04,120.00
B-201,2026-12-28,50.00
B-202,2026-12-03,85.00
B-203,2026-12-20,60.00
