unit,date,notice
A-101,2026-11-02,Preliminary notice
A-101,2026-12-18,Notice of sale
A-102,2026-12-02,Preliminary notice
B-201,2026-11-12,Default notice
B-201,2026-12-01,Advertisement
