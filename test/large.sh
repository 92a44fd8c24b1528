#!/bin/sh
# Runs the built program on a large facility, and on one very long account.
set -eu

mkdir -p f/rules
cat > f/rules/here.txt <<END
minimum owed: 100.00
overdue for: 30 business days
partial payment: continues
notice 1: Late notice, wait 14 days
closed weekdays: saturday, sunday
holidays: none
END
echo unit,date,notice > f/notices.csv

# Each unit is charged 100.00 a month from January 2000, and pays 100.00 a month from April. So it
# has qualified without a break, and finding the start goes back through all of its payments.
check() {
  awk -v units="$1" -v months="$2" 'BEGIN {
    print "unit,jurisdiction" > "f/units.csv"
    print "unit,date,amount" > "f/charges.csv"
    print "unit,date,amount" > "f/payments.csv"
    for (unit = 0; unit < units; unit++) {
      print "U" unit ",here" > "f/units.csv"
      for (month = 0; month < months; month++) {
        row = sprintf("U%d,%d-%02d-01,100.00", unit, 2000 + int(month / 12), month % 12 + 1)
        print row > "f/charges.csv"
        if (month >= 3) print row > "f/payments.csv"
      }
    }
  }'
  "$PROGRAM" schedule f --on "$((2000 + $2 / 12))-01-01" > out
  found=$(grep -c 'Notices count from 2000-02-12' out)
  [ "$found" = "$1" ] || { echo "expected $1 units on the schedule, but got $found"; exit 1; }

  "$PROGRAM" plan f --on "$((2000 + $2 / 12))-01-01" --auction "$3" > out
  counts=$(tail -n 1 out)
  [ "$counts" = "0 ready, $1 needing notices, 0 not that day, 0 stopped, 0 left out" ] \
    || { echo "expected $1 units that need notices, but got: $counts"; exit 1; }
}

check 10000 120 2010-03-01
check 1 12000 3000-03-03
