import ./account { Account, Entry }
import ./helpers { entry, notified_unit, on, sample_rules }
import ./standing { assess }

fn report_on(unit: Unit, policy: Str, today: Str) -> Text {
  rules = sample_rules(policy)
  describe(unit, rules, assess(unit, rules, on(today)), on(today))
}

test "a schedule gives each date with its rules, and those of the closed days that moved it" {
  expect report_on(notified_unit([entry("2027-01-15", 10)]), "restarts notices", "2027-01-15")
    == """
      Unit A-1: ON THE SCHEDULE
        Balance 140.00, last paid on 2027-01-15
        Not counted: 1 payment or notice dated after 2027-01-15
        Notices count from 2027-01-16: the payment on 2027-01-15 restarted the process
            rules/north.txt:1: minimum owed: 100.00
            rules/north.txt:2: overdue for: 10 days
            rules/north.txt:3: partial payment: restarts notices
        Late notice: SEND on 2027-01-19, wait through 2027-01-26
          The one sent on 2027-01-12 doesn't count, since it came before 2027-01-16
            rules/north.txt:4: notice 1: Late notice, wait 7 days
            rules/north.txt:6: closed weekdays: saturday, sunday
            rules/north.txt:7: holidays 2027: 01-18
        Lien notice: SEND on 2027-01-27, wait through 2027-02-03
            rules/north.txt:5: notice 2: Lien notice, wait 5 business days
            rules/north.txt:6: closed weekdays: saturday, sunday
        Earliest auction: 2027-02-04, if the notices are sent on those dates
            rules/north.txt:5: notice 2: Lien notice, wait 5 business days

      """
}

test "a unit that's off the schedule has no auction date" {
  expect report_on(notified_unit([entry("2027-01-25", 60)]), "continues", "2027-01-25") == """
    Unit A-1: owes too little to qualify
      Balance 90.00, last paid on 2027-01-25
          rules/north.txt:1: minimum owed: 100.00

    """
  expect report_on(notified_unit([entry("2027-02-05", 150)]), "continues", "2027-02-05") == """
    Unit A-1: doesn't qualify yet
      Balance 150.00, last paid on 2027-02-05
      Unless more is paid, qualifies on 2027-02-12: 100.00 or more unpaid since 2027-02-01
          rules/north.txt:1: minimum owed: 100.00
          rules/north.txt:2: overdue for: 10 days
          rules/north.txt:3: partial payment: continues

    """
}

// The first charge's wait ends on the same day as the second's, but only because of the holiday.
test "a payment that leaves the start where it was leaves its reason and its rules too" {
  rules = Rules { ..sample_rules(), overdue: Wait { days: 1, counting: :business_days } }
  charges = [entry("2027-01-15", 100), entry("2027-01-18", 100)]
  payments: List<Entry> = if each(false, true) { [entry("2027-01-25", 100)] } else { [] }
  unit = Unit { name: "A-1", jurisdiction: "north", account: Account { charges, payments } }
  today = on("2027-02-01")
  lines = describe(unit, rules, assess(unit, rules, today), today).lines().map(line => Text(line))
  expect lines[2] == "  Notices count from 2027-01-20: 100.00 or more unpaid since 2027-01-15"
  expect lines[7] == "      rules/north.txt:7: holidays 2027: 01-18"
}
