// What a hold does to each command.
import server/scenarios { CommandResult, run_command }
import ../main { Site, north_rules, notified, notified_lines, schedule_site, with_site, write_site }
import ../model { Case, ModelDay, date }

// What's printed after the balance of a unit that owes from 2026-11-01, and has had no notice.
const unnotified_lines = """
    Notices count from 2026-12-02: 100.00 or more unpaid since 2026-11-01
        rules/north.txt:1: minimum owed: 100.00
        rules/north.txt:2: overdue for: 30 days
        rules/north.txt:3: partial payment: continues
    Preliminary notice: SEND on 2027-01-06, wait through 2027-01-20
        rules/north.txt:4: notice 1: Preliminary notice, wait 14 days
    Notice of sale: SEND on 2027-01-21, wait through 2027-02-11
        rules/north.txt:5: notice 2: Notice of sale, wait 15 business days
        rules/north.txt:6: closed weekdays: saturday, sunday
    Earliest auction: 2027-02-12, if the notices are sent on those dates
        rules/north.txt:5: notice 2: Notice of sale, wait 15 business days
  """

test "a hold adds a line to the schedule, even for a unit that's paid up" with scenarios {
  site = Site {
    unit_columns: "unit,jurisdiction,hold",
    units: [
      "A-1,north,\"Disputed, see letter of Dec 20\"",
      "A-2,north,",
      "A-3,north,  military service ",
    ],
    charges: ["A-1,2026-10-01,240.00", "A-2,2026-11-01,120.00", "A-3,2026-11-01,120.00"],
    payments: ["A-1,2026-12-10,40.00", "A-3,2026-12-01,120.00"],
    notices: ["A-1,2026-11-02,Preliminary notice", "A-1,2026-12-18,Notice of sale"],
  }

  with_site(site.files(), () => {
    expect run_command(schedule_site) == CommandResult {
      stdout: """
        Standing on 2027-01-06

        Unit A-1: ON THE SCHEDULE
          On hold: Disputed, see letter of Dec 20
          Balance 200.00, last paid on 2026-12-10
        {notified_lines}

        Unit A-2: ON THE SCHEDULE
          Balance 120.00
        {unnotified_lines}

        Unit A-3: paid up
          On hold: military service
          Balance 0.00, last paid on 2026-12-01
              rules/north.txt:1: minimum owed: 100.00

        """,
    }
  })
}

test "a unit on hold isn't approved, though its neighbor with the same records is" with scenarios {
  site = Site {
    unit_columns: "unit,jurisdiction,hold",
    units: ["A-1,north,bankruptcy stay", "A-2,north,  "],
    charges: ["A-1,2026-10-01,240.00", "A-2,2026-10-01,240.00"],
    payments: ["A-1,2026-12-10,40.00", "A-2,2026-12-10,40.00"],
    notices: [
      "A-1,2026-11-02,Preliminary notice",
      "A-1,2026-12-18,Notice of sale",
      "A-2,2026-11-02,Preliminary notice",
      "A-2,2026-12-18,Notice of sale",
    ],
  }

  with_site(site.files(), () => {
    command = "approve site --on 2027-01-06 --auction 2027-01-13"
    expect run_command("{command} --unit A-1") == CommandResult {
      exit_code: 1,
      stdout: """
        Standing on 2027-01-06

        Unit A-1: ON THE SCHEDULE
          On hold: bankruptcy stay
          Balance 200.00, last paid on 2026-12-10
        {notified_lines}

        NOT APPROVED: auction on 2027-01-13: the unit is on hold

        """,
    }

    expect run_command("{command} --unit A-2") == CommandResult {
      stdout: """
        Standing on 2027-01-06

        Unit A-2: ON THE SCHEDULE
          Balance 200.00, last paid on 2026-12-10
        {notified_lines}

        APPROVED: auction on 2027-01-13, unless a payment comes in first

        """,
    }
  })
}

test "a hold is named before an unsent notice, a closed day or a later payment" with scenarios {
  site = Site {
    unit_columns: "unit,jurisdiction,hold",
    units: ["A-2,north,military service"],
    charges: ["A-2,2026-11-01,120.00"],
    payments: ["A-2,2027-01-08,10.00"],
  }

  with_site(site.files(), () => {
    verdict = run_command("approve site --on 2027-01-06 --unit A-2 --auction 2027-01-09")
    expect verdict == CommandResult {
      exit_code: 1,
      stdout: """
        Standing on 2027-01-06

        Unit A-2: ON THE SCHEDULE
          On hold: military service
          Balance 120.00
          Not counted: 1 payment or notice dated after 2027-01-06
        {unnotified_lines}

        NOT APPROVED: auction on 2027-01-09: the unit is on hold

        """,
    }
  })
}

test "even a hold that says no is one, wherever its column is" with scenarios {
  site = Site {
    ..notified,
    unit_columns: "Hold,unit,tenant since,jurisdiction",
    units: ["no,A-1,2026-10-01,north"],
  }

  with_site(site.files(), () => {
    verdict = run_command("approve site --on 2027-01-06 --unit a-1 --auction 2027-01-12")
    expect verdict == CommandResult {
      exit_code: 1,
      stdout: """
        Standing on 2027-01-06

        Unit A-1: ON THE SCHEDULE
          On hold: no
          Balance 200.00, last paid on 2026-12-10
        {notified_lines}

        NOT APPROVED: auction on 2027-01-12: the unit is on hold

        """,
    }
  })
}

test "a plan doesn't offer a unit on hold for the sale" with scenarios {
  site = Site {
    unit_columns: "unit,jurisdiction,hold",
    units: ["A-1,north,bankruptcy stay", "A-2,north,dispute"],
    charges: ["A-1,2026-10-01,240.00", "A-2,2026-11-01,120.00"],
    notices: ["A-1,2026-11-02,Preliminary notice", "A-1,2026-12-18,Notice of sale"],
  }

  with_site(site.files(), () => {
    expect run_command("plan site --on 2027-01-06 --auction 2027-02-17") == CommandResult {
      stdout: """
        Plan on 2027-01-06 for an auction on 2027-02-17

        Unit A-1: NOT THAT DAY
          On hold: bankruptcy stay
          Balance 240.00
          The unit is on hold

        Unit A-2: NOT THAT DAY
          On hold: dispute
          Balance 120.00
          The unit is on hold

        0 ready, 0 needing notices, 2 not that day, 0 stopped, 0 left out

        """,
    }
  })
}

test "a unit on hold is still stopped, or left out of a plan" with scenarios {
  site = Site {
    unit_columns: "unit,jurisdiction,hold",
    units: ["C-1,east,dispute", "A-3,north,military service", "A-2,north,", "A-1,north,"],
    charges: [
      "C-1,2026-11-01,120.00", "A-3,2026-11-01,120.00", "A-2,2026-11-01,120.00",
      "A-1,2026-10-01,240.00",
    ],
    payments: ["A-3,2026-12-01,120.00", "A-1,2026-12-10,40.00"],
    notices: ["A-1,2026-11-02,Preliminary notice", "A-1,2026-12-18,Notice of sale"],
  }

  with_site(site.files(), () => {
    verdict = run_command("approve site --on 2027-01-06 --unit C-1 --auction 2027-01-13")
    expect verdict == CommandResult {
      exit_code: 1,
      stdout: """
        Standing on 2027-01-06

        Unit C-1: STOPPED, for lack of rules
          On hold: dispute
          Balance 120.00
          rules/east.txt: no such file or folder

        """,
    }

    expect run_command("plan site --on 2027-01-06 --auction 2027-02-17") == CommandResult {
      exit_code: 1,
      stdout: """
        Plan on 2027-01-06 for an auction on 2027-02-17

        Unit A-1: READY
          Balance 200.00, last paid on 2026-12-10

        Unit A-2: NEEDS NOTICES
          Balance 120.00
          Preliminary notice: send from 2027-01-06 to 2027-01-08
              rules/north.txt:4: notice 1: Preliminary notice, wait 14 days
          Notice of sale: send after that wait, by 2027-01-25
              rules/north.txt:5: notice 2: Notice of sale, wait 15 business days

        Unit C-1: STOPPED, for lack of rules
          On hold: dispute
          Balance 120.00
          rules/east.txt: no such file or folder

        1 ready, 1 needing notices, 0 not that day, 1 stopped, 1 left out

        """,
    }
  })
}

test "a hold doesn't hide a stop in a plan" with scenarios {
  site = Site {
    unit_columns: "unit,jurisdiction,hold,hold date",
    units: ["A-2,north,bankruptcy stay,2026-12-20", "A-1,north,dispute,2027-01-04"],
    charges: ["A-1,2026-10-01,240.00", "A-2,2026-11-01,120.00"],
    notices: ["A-1,2026-11-02,Preliminary notice", "A-1,2026-12-18,Notice of sale"],
    north: "{north_rules}\nholidays 2029: 01-01\n",
  }

  with_site(site.files(), () => {
    expect run_command("plan site --on 2027-01-06 --auction 2029-01-10") == CommandResult {
      exit_code: 1,
      stdout: """
        Plan on 2027-01-06 for an auction on 2029-01-10

        Unit A-1: NOT THAT DAY
          On hold: dispute
          Balance 240.00
          The unit is on hold

        Unit A-2: STOPPED, for lack of rules
          On hold: bankruptcy stay
          Balance 120.00
          rules/north.txt: no rule for "holidays 2028"

        0 ready, 0 needing notices, 1 not that day, 1 stopped, 0 left out

        """,
    }
  })
}

test "with holds, all that each command prints matches a model" (drawn: Case, delay: ModelDay)
    with scenarios {
  set_time_limit(120s)
  with_site([], () => {
    for today in 14..=70 by 14 {
      auction = today + delay
      options = "--on {date(today)} --auction {date(auction)}"
      for case in [drawn, drawn.as_of(today)] {
        write_site(case.files())
        scheduled = run_command("schedule site --on {date(today)}")
        expect (scheduled.exit_code, scheduled.stdout) == case.schedule(today)

        planned = run_command("plan site {options}")
        expect (planned.exit_code, planned.stdout) == case.plan(today, auction)

        verdict = run_command("approve site {options} --unit U0")
        expect (verdict.exit_code, verdict.stdout) == case.units()[0].approve(today, auction)
      }
    }
  })
}

// The next test uses the model only for its files, so it doesn't share its reading of the rules.

// Returns what `schedule`, `approve` and `plan` say of one unit.
fn answers(
  case: Case,
  unit: Str,
  today: Int,
  auction: Int,
) -> (CommandResult, CommandResult, CommandResult) {
  write_site(case.files())
  options = "--on {date(today)} --unit {unit}"
  scheduled = run_command("schedule site {options}")
  verdict = run_command("approve site {options} --auction {date(auction)}")
  (scheduled, verdict, run_command("plan site {options} --auction {date(auction)}"))
}

test "a hold stops its unit's sale, and changes no schedule and no other unit" (
  drawn: Case,
  delay: ModelDay,
) with scenarios {
  set_time_limit(120s)
  with_site([], () => {
    for today in [20, 45, 70] {
      case = drawn.as_of(today)
      for unit in case.units() {
        held = answers(case, unit.name, today, today + delay)
        cleared = answers(case.without_holds(), unit.name, today, today + delay)
        if not unit.is_on_hold() {
          expect held == cleared
          continue
        }

        (scheduled, verdict, planned) = held
        expect scheduled.exit_code == cleared.0.exit_code
        expect scheduled.stdout.lines().filter(line => not line.starts_with("  On hold: "))
          == cleared.0.stdout.lines()
        expect verdict.exit_code == 1 and not verdict.stdout.contains("\nAPPROVED")
        expect planned.stdout.contains("\n0 ready, 0 needing notices")
      }
    }
  })
}
