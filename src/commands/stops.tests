// Units that are stopped for lack of rules.
import server/scenarios { CommandResult, run_command, write_file }
import ../main {
  Site, example_files, last_line, north_rules, notified, schedule_of, schedule_site, with_site,
}

test "each way of lacking rules stops the unit, and says what's lacking" with scenarios {
  with_site(example_files(), () => {
    expect last_line(schedule_of("A-101", "2028-01-06"))
      == (1, "  rules/northland.txt: no rule for \"holidays 2028\"")
    expect last_line(schedule_of("B-201", "9999-12-30"))
      == (1, "  rules/southport.txt: the schedule would go past the year 9999")

    write_file("site/notices.csv", "unit,date,notice\nA-101,2026-12-01,Reminder")
    expect last_line(schedule_of("A-101"))
      == (1, "  rules/northland.txt: no rule for \"Reminder\", sent on 2026-12-01")

    write_file("site/rules/eastvale.txt", "minimum owed: 5")
    expect last_line(schedule_of("C-301")) == (1, "  rules/eastvale.txt: no rule for \"holidays\"")
    write_file("site/rules/eastvale.txt", "\nminimum owed")
    expect last_line(schedule_of("C-301")) == (1, "  rules/eastvale.txt:2: expected RULE: VALUE")
    write_file("site/rules/eastvale.txt", concat(["# Act ", [0xa7], " 3"]))
    expect last_line(schedule_of("C-301")) == (1, "  rules/eastvale.txt: it isn't UTF-8 text")
  })
}

test "each stopped unit gets all of its own reasons, even if it's paid up" with scenarios {
  site = Site {
    ..notified,
    units: ["A-1,north", "B-1,south", "C-1,"],
    notices: ["A-1,2026-11-02,Preliminary notice", "A-1,2026-12-18,Notice of sael"],
  }

  with_site(site.files(), () => {
    write_file(
      "site/rules/south.txt",
      """
        minimum owed: 50.00
        overdue for: 10 days
        notice 1: Default notice, wait 10 days
        closed weekdays: sunday

        """,
    )
    expect run_command(schedule_site) == CommandResult {
      exit_code: 1,
      stdout: """
        Standing on 2027-01-06

        Unit A-1: STOPPED, for lack of rules
          Balance 200.00, last paid on 2026-12-10
          rules/north.txt: no rule for "Notice of sael", sent on 2026-12-18

        Unit B-1: STOPPED, for lack of rules
          Balance 0.00
          rules/south.txt: no rule for "partial payment"
          rules/south.txt: no rule for "holidays"

        Unit C-1: STOPPED, for lack of rules
          Balance 0.00
          units.csv gives this unit no jurisdiction

        """,
    }
  })
}

test "a jurisdiction can't be blank, or name a file outside rules/" with scenarios {
  with_site(example_files(), () => {
    units = "unit,jurisdiction\nA-101,\nA-102,../rules/northland\nB-201,\nB-202,\nB-203,\nC-301,"
    write_file("site/units.csv", units)
    expect last_line(schedule_of("A-101")) == (1, "  units.csv gives this unit no jurisdiction")
    expect schedule_of("A-102").stdout.contains("Unit A-102: STOPPED")
  })
}

test "a minimum with three decimals stops its units" with scenarios {
  site = Site { ..notified, north: north_rules.replace("100.00", "1.200") }
  with_site(site.files(), () => {
    expect run_command("schedule site --on 2027-01-06") == CommandResult {
      exit_code: 1,
      stdout: """
        Standing on 2027-01-06

        Unit A-1: STOPPED, for lack of rules
          Balance 200.00, last paid on 2026-12-10
          rules/north.txt:1: expected an amount such as 100.00, or 0.01 if any debt is enough

        """,
    }
  })
}

test "a holiday that's lost in a comment stops the unit" with scenarios {
  north = north_rules.replace("11-26, 12-25", "01-01 # New Year, 11-26, 12-25 # Christmas")
  with_site(Site { ..notified, north }.files(), () => {
    expect run_command("approve site --on 2027-01-06 --unit A-1 --auction 2027-01-12")
      == CommandResult {
        exit_code: 1,
        stdout: """
          Standing on 2027-01-06

          Unit A-1: STOPPED, for lack of rules
            Balance 200.00, last paid on 2026-12-10
            rules/north.txt:7: a holiday seems to be in the comment

          """,
      }
  })
}
