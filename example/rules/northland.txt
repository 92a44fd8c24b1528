# Northland and its Storage Act are made up. Don't take these for any real place's law.
minimum owed: 100.00  # Storage Act s. 3(a)
overdue for: 30 days  # s. 3(b)
partial payment: continues  # s. 4
notice 1: Preliminary notice, wait 14 days  # s. 5
notice 2: Notice of sale, wait 15 business days  # s. 6
closed weekdays: saturday, sunday  # s. 1
holidays 2026: 01-01, 05-25, 11-26, 12-25
holidays 2027: 01-01, 01-18, 05-31, 11-25, 12-24
