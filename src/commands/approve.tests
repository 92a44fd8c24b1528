// The `approve` command. schedule.tests compares it with the model, and follows a schedule to it.
import server/scenarios { CommandResult, run_command, write_file }
import ../main {
  Site, approve_site, example_files, last_line, north_rules, notified, notified_report, with_site,
}

fn approval_of(unit: Str, auction: Str) -> (Int, Text) {
  last_line(run_command("approve site --on 2027-01-06 --unit {unit} --auction {auction}"))
}

test "only an approved auction exits with 0" with scenarios {
  with_site(example_files(), () => {
    expect approval_of("A-101", "2027-01-13")
      == (0, "APPROVED: auction on 2027-01-13, unless a payment comes in first")
    expect approval_of("A-101", "2027-01-12")
      == (1, "NOT APPROVED: auction on 2027-01-12: the earliest date is 2027-01-13")
    expect approval_of("A-101", "2027-01-17")
      == (1, "      rules/northland.txt:7: closed weekdays: saturday, sunday  # s. 1")
    expect approval_of("A-101", "2027-01-18")
      == (1, "      rules/northland.txt:9: holidays 2027: 01-01, 01-18, 05-31, 11-25, 12-24")
    expect approval_of("A-102", "2027-06-01")
      == (1, "NOT APPROVED: auction on 2027-06-01: the unit isn't on the schedule")
    expect approval_of("B-201", "2027-06-01")
      == (1, "NOT APPROVED: auction on 2027-06-01: \"Default notice\" still has to be sent")
    expect approval_of("C-301", "2027-06-01") == (1, "  rules/eastvale.txt: no such file or folder")

    write_file("site/payments.csv", "unit,date,amount\nA-101,2027-01-08,480.00")
    expect approval_of("A-101", "2027-01-13")
      == (
        1,
        "NOT APPROVED: auction on 2027-01-13: a payment or notice is dated 2027-01-08, after "
          + "2027-01-06. Ask again with --on 2027-01-08",
      )
  })
}

test "a closed day is refused with the rule that closes it" with scenarios {
  with_site(notified.files(), () => {
    verdict = "NOT APPROVED: auction on 2027-01-18: that isn't a business day\n"
      + "      rules/north.txt:8: holidays 2027: 01-01, 01-18, 02-15"
    expect run_command("approve site --on 2027-01-06 --unit A-1 --auction 2027-01-18")
      == CommandResult { exit_code: 1, stdout: notified_report(verdict) }
  })
}

test "a payment that restarts everything takes the unit off the schedule" with scenarios {
  north = north_rules.replace("continues", "restarts everything")
  with_site(Site { ..notified, north }.files(), () => {
    expect run_command(approve_site) == CommandResult {
      exit_code: 1,
      stdout: """
        Standing on 2027-01-06

        Unit A-1: doesn't qualify yet
          Balance 200.00, last paid on 2026-12-10
          Unless more is paid, qualifies on 2027-01-10: the payment on 2026-12-10 restarted the process
              rules/north.txt:1: minimum owed: 100.00
              rules/north.txt:2: overdue for: 30 days
              rules/north.txt:3: partial payment: restarts everything

        NOT APPROVED: auction on 2027-01-13: the unit isn't on the schedule

        """,
    }
  })
}

test "a payment that restarts the notices cancels one of the same day" with scenarios {
  site = Site {
    ..notified,
    notices: ["A-1,2026-12-10,Preliminary notice"],
    north: north_rules.replace("continues", "restarts notices"),
  }

  with_site(site.files(), () => {
    verdict = run_command("approve site --on 2027-01-06 --unit A-1 --auction 2027-03-02")
    expect verdict == CommandResult {
      exit_code: 1,
      stdout: """
        Standing on 2027-01-06

        Unit A-1: ON THE SCHEDULE
          Balance 200.00, last paid on 2026-12-10
          Notices count from 2026-12-11: the payment on 2026-12-10 restarted the process
              rules/north.txt:1: minimum owed: 100.00
              rules/north.txt:2: overdue for: 30 days
              rules/north.txt:3: partial payment: restarts notices
          Preliminary notice: SEND on 2027-01-06, wait through 2027-01-20
            The one sent on 2026-12-10 doesn't count, since it came before 2026-12-11
              rules/north.txt:4: notice 1: Preliminary notice, wait 14 days
          Notice of sale: SEND on 2027-01-21, wait through 2027-02-11
              rules/north.txt:5: notice 2: Notice of sale, wait 15 business days
              rules/north.txt:6: closed weekdays: saturday, sunday
          Earliest auction: 2027-02-12, if the notices are sent on those dates
              rules/north.txt:5: notice 2: Notice of sale, wait 15 business days

        NOT APPROVED: auction on 2027-03-02: "Preliminary notice" still has to be sent

        """,
    }
  })
}

test "a payment with the wrong year stops the auction" with scenarios {
  with_site(example_files(), () => {
    payments = "unit,date,amount\nA-101,2026-12-10,40.00\nA-101,2027-12-28,440.00\n"
    write_file("site/payments.csv", payments)
    expect approval_of("A-101", "2027-01-13")
      == (
        1,
        "NOT APPROVED: auction on 2027-01-13: a payment or notice is dated 2027-12-28, after the "
          + "auction. Check its date",
      )
  })
}

const two_not_counted = "  Not counted: 2 payments or notices dated after 2027-01-06\n"

test "the latest record after the auction is the one that's named" with scenarios {
  site = Site {
    ..notified,
    payments: notified.payments + ["A-1,2027-12-28,200.00"],
    notices: notified.notices + ["A-1,2027-01-14,Notice of sale"],
  }

  with_site(site.files(), () => {
    verdict = "NOT APPROVED: auction on 2027-01-13: a payment or notice is dated 2027-12-28, after "
      + "the auction. Check its date"
    expect run_command(approve_site)
      == CommandResult { exit_code: 1, stdout: notified_report(verdict, two_not_counted) }
  })
}

test "a record up to the day of the auction is named before one after it" with scenarios {
  payments = notified.payments + ["A-1,2027-12-28,190.00", "A-1,2027-01-13,10.00"]
  with_site(Site { ..notified, payments }.files(), () => {
    verdict = "NOT APPROVED: auction on 2027-01-13: a payment or notice is dated 2027-01-13, after "
      + "2027-01-06. Ask again with --on 2027-01-13"
    expect run_command(approve_site)
      == CommandResult { exit_code: 1, stdout: notified_report(verdict, two_not_counted) }
  })
}
