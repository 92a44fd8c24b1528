Standing on 2027-01-06

Unit A-101: ON THE SCHEDULE
  Balance 440.00, last paid on 2026-12-10
  Notices count from 2026-11-01: 100.00 or more unpaid since 2026-10-01
      rules/northland.txt:2: minimum owed: 100.00  # Storage Act s. 3(a)
      rules/northland.txt:3: overdue for: 30 days  # s. 3(b)
      rules/northland.txt:4: partial payment: continues  # s. 4
  Preliminary notice: sent on 2026-11-02, wait through 2026-11-16
      rules/northland.txt:5: notice 1: Preliminary notice, wait 14 days  # s. 5
  Notice of sale: sent on 2026-12-18, wait through 2027-01-12
      rules/northland.txt:6: notice 2: Notice of sale, wait 15 business days  # s. 6
      rules/northland.txt:7: closed weekdays: saturday, sunday  # s. 1
      rules/northland.txt:8: holidays 2026: 01-01, 05-25, 11-26, 12-25
      rules/northland.txt:9: holidays 2027: 01-01, 01-18, 05-31, 11-25, 12-24
  Earliest auction: 2027-01-13
      rules/northland.txt:6: notice 2: Notice of sale, wait 15 business days  # s. 6

Unit A-102: doesn't qualify yet
  Balance 120.00, last paid on 2027-01-04
  Unless more is paid, qualifies on 2027-01-15: 100.00 or more unpaid since 2026-12-15
      rules/northland.txt:2: minimum owed: 100.00  # Storage Act s. 3(a)
      rules/northland.txt:3: overdue for: 30 days  # s. 3(b)
      rules/northland.txt:4: partial payment: continues  # s. 4

Unit B-201: ON THE SCHEDULE
  Balance 205.00, last paid on 2026-12-28
  Notices count from 2026-12-29: the payment on 2026-12-28 restarted the process
      rules/southport.txt:2: minimum owed: 50.00  # Code 12.1
      rules/southport.txt:3: overdue for: 10 days  # Code 12.1
      rules/southport.txt:4: partial payment: restarts notices  # Code 12.4
  Default notice: SEND on 2027-01-06, wait through 2027-01-16
    The one sent on 2026-11-12 doesn't count, since it came before 2026-12-29
      rules/southport.txt:5: notice 1: Default notice, wait 10 days ending on a business day  # Code 12.2
  Advertisement: SEND on 2027-01-18, wait through 2027-01-25
    The one sent on 2026-12-01 doesn't count, since it came before 2027-01-17
      rules/southport.txt:6: notice 2: Advertisement, wait 7 days  # Code 12.3
      rules/southport.txt:7: closed weekdays: sunday
  Earliest auction: 2027-01-26, if the notices are sent on those dates
      rules/southport.txt:6: notice 2: Advertisement, wait 7 days  # Code 12.3

Unit B-202: paid up
  Balance 0.00, last paid on 2026-12-03
      rules/southport.txt:2: minimum owed: 50.00  # Code 12.1

Unit B-203: owes too little to qualify
  Balance 25.00, last paid on 2026-12-20
      rules/southport.txt:2: minimum owed: 50.00  # Code 12.1

Unit C-301: STOPPED, for lack of rules
  Balance 200.00
  rules/eastvale.txt: no such file or folder
