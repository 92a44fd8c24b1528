# Southport and its code are made up. Don't take these for any real place's law.
minimum owed: 50.00  # Code 12.1
overdue for: 10 days  # Code 12.1
partial payment: restarts notices  # Code 12.4
notice 1: Default notice, wait 10 days ending on a business day  # Code 12.2
notice 2: Advertisement, wait 7 days  # Code 12.3
closed weekdays: sunday
holidays: none
