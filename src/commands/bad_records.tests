// Records that stop the run, and some like them that don't.
import server/scenarios { CommandResult, run_command, write_file }
import ../main {
  Site, approve_site, every_command, example_files, north_rules, notified, notified_lines,
  notified_report, plan_site, schedule_site, with_site,
}

fn bad_record(message: Str) -> CommandResult {
  CommandResult { exit_code: 2, stderr: "liens: {message}\n" }
}

test "no command goes on without one of the four files" with scenarios {
  lost = each("units.csv", "charges.csv", "payments.csv", "notices.csv")
  command =
    each("schedule site", "approve site --auction 2027-01-13", "plan site --auction 2027-01-13")
  with_site(example_files().filter(file => file.0 != lost), () => {
    expect run_command("{command} --on 2027-01-06 --unit A-101")
      == CommandResult { exit_code: 2, stderr: "liens: \"site/{lost}\": no such file or folder\n" }
  })
}

test "a bad record stops a plan" with scenarios {
  site = Site { ..notified, payments: ["A-1,2026-12-10,40.00", "A-9,2027-01-05,200.00"] }
  with_site(site.files(), () => {
    expect run_command("plan site --on 2027-01-06 --auction 2027-02-10")
      == bad_record("payments.csv: unit \"A-9\" isn't in units.csv, on line 3")
  })
}

// Former tenants

test "a former tenant's debt doesn't get the next tenant's goods auctioned" with scenarios {
  site = Site {
    ..notified,
    unit_columns: "unit,jurisdiction,tenant since",
    units: ["A-1,north,2027-01-01"],
    charges: notified.charges + ["A-1,2027-01-01,120.00"],
  }

  with_site(site.files(), () => {
    expect run_command(each(approve_site, schedule_site)) == bad_record(
      "charges.csv: the row is dated before its unit's \"tenant since\", 2027-01-01, on line 2"
    )
  })
}

test "even a former tenant's row of 0.00 stops the run" with scenarios {
  site = Site {
    ..notified,
    unit_columns: "unit,jurisdiction,tenant since",
    units: ["A-1,north,2026-10-01"],
    payments: ["A-1,2026-09-30,0.00"],
  }

  with_site(site.files(), () => {
    expect run_command(schedule_site) == bad_record(
      "payments.csv: the row is dated before its unit's \"tenant since\", 2026-10-01, on line 2"
    )
  })
}

test "a first day's row, a later charge, a 0.00 and another unit block nothing" with scenarios {
  site = Site {
    ..notified,
    unit_columns: "unit,jurisdiction,tenant since",
    units: ["A-1,north,2026-10-01", "A-2,north,"],
    charges: notified.charges + ["A-1,2027-02-01,120.00", "A-2,2019-03-01,50.00"],
    payments: notified.payments + ["A-1,2027-02-01,0.00", "A-2,2027-02-01,50.00"],
  }

  with_site(site.files(), () => {
    expect run_command(approve_site) == CommandResult {
      stdout: notified_report("APPROVED: auction on 2027-01-13, unless a payment comes in first"),
    }
  })
}

// Amounts

test "a payment of twelve hundred isn't read as one" with scenarios {
  (payments, problem) = each(
    ("unit,date,amount,memo\nA-1,2027-01-05,1,200.00\n", "seems to go on in the next column"),
    ("unit,date,amount\nA-1,2027-01-05,1.200\n", "has three digits after its point"),
  )
  with_site(notified.files(), () => {
    write_file("site/payments.csv", payments)
    expect run_command(each(approve_site, schedule_site))
      == bad_record("payments.csv: the amount {problem}, so write it as in 1200.00, on line 2")
  })
}

test "other amounts are read, even before a cheque's number or a unit's" with scenarios {
  with_site(Site { ..notified, units: ["101,north"], notices: [] }.files(), () => {
    write_file(
      "site/charges.csv",
      "date,amount,unit\n2026-10-01,120,101\n2026-11-01,120.0000,101\n2026-12-01,120.5,101\n",
    )
    write_file(
      "site/payments.csv",
      """
        unit,date,amount,cheque
        101,2026-10-01,120.00,101
        101,2026-11-02,120,1002
        101,2026-12-03,100,cash

        """,
    )
    expect run_command(schedule_site) == CommandResult {
      stdout: """
        Standing on 2027-01-06

        Unit 101: owes too little to qualify
          Balance 20.50, last paid on 2026-12-03
              rules/north.txt:1: minimum owed: 100.00

        """,
    }
  })
}

// Quotes and headers

test "a cell or a column's name of several lines stops every command" with scenarios {
  (file, text, line) = each(
    (
      "payments.csv",
      """
        unit,date,amount,method,memo
        A-3,2027-01-04,90.00,cash,rent
        A-2,2027-01-05,240.00,",arrears
        A-1,",",card,"

        """,
      3,
    ),
    (
      "payments.csv",
      "unit,date,amount,\"memo\nA-1,2027-01-04,200.00,cash\nA-1,2027-01-05,40.00,\"\n",
      1,
    ),
    (
      "notices.csv",
      "unit,date,notice,via,by\nA-2,2027-01-05,Notice of sale,\",Kim\nA-1,\",\",email,\"\n",
      2,
    ),
    ("units.csv", "unit,jurisdiction,size,note,hold\nA-1,north,\",gate,stay\nA-2,\",\",\",\n", 2),
    (
      "units.csv",
      "unit,size,note,jurisdiction,tenant since\nA-1,\",\",\",2027-01-01\nA-2,5x5,\",north,\n",
      2,
    ),
    ("units.csv", "unit,tenant,jurisdiction\nA-0,Ann Lee,north\nA-1,\",north\nB-1,\",south\n", 3),
    (
      "units.csv",
      "unit,jurisdiction,address,hold\nA-1,north,5 Elm St,\nA-2,north,\"12 Main St\nSpringfield\",\n",
      3,
    ),
  )
  site = Site { ..notified, units: ["A-1,north", "A-2,north", "A-3,north"] }
  with_site(site.files(), () => {
    write_file("site/{file}", text)
    for command in every_command {
      expect run_command(command) == bad_record(
        "{file}: a cell has a line break, on line {line}. Check for stray quotes, and keep each "
          + "cell on one line"
      )
    }
  })
}

test "a line break is reported before an earlier row's unknown unit" with scenarios {
  with_site(notified.files(), () => {
    write_file(
      "site/payments.csv",
      "unit,date,amount,memo\nA-9,2026-12-10,40.00,cash\nA-1,2027-01-05,200.00,\"paid at\nthe gate\"\n",
    )
    expect run_command(schedule_site) == bad_record(
      "payments.csv: a cell has a line break, on line 3. Check for stray quotes, and keep each "
        + "cell on one line"
    )
  })
}

test "a payment on the header's line stops the run" with scenarios {
  with_site(notified.files(), () => {
    write_file("site/payments.csv", "unit,date,amount,memoA-1,2027-01-05,240.00,cash\n")
    expect run_command(approve_site) == bad_record(
      "payments.csv: a column's name ends in a date, so a row seems to be on the header's line"
    )
  })
}

test "a column that's nearly named right stops every command" with scenarios {
  (name, cell, meant) = each(
    (each("on hold", "holds", "hold\u{a0}"), "bankruptcy stay", "hold"),
    (each("tenant_since", "Tenant_Since"), "2027-01-01", "tenant since"),
  )
  site = Site { ..notified, unit_columns: "unit,jurisdiction,{name}", units: ["A-1,north,{cell}"] }
  with_site(site.files(), () => {
    for command in every_command {
      expect run_command(command) == bad_record(
        "units.csv: the column \"{name}\" seems to mean \"{meant}\", so spell it just so"
      )
    }
  })
}

test "quotes within a line, other columns and other comments change no answer" with scenarios {
  holidays = "11-26, 12-25  # Code 10-12, Thanksgiving and Christmas"
  site = Site { ..notified, north: north_rules.replace("11-26, 12-25", holidays) }
  with_site(site.files(), () => {
    write_file(
      "site/units.csv",
      "unit,tenant,household,customer since,jurisdiction\r\n"
        + "A-1,\"Lee, Ann\",2,2027-01-01,\"north\"\r\n",
    )
    write_file(
      "site/payments.csv",
      "unit,date,amount,memo\nA-1,2026-12-10,40.00,\"A-1, 2026-12-10, said \"\"more soon\"\"\"\n",
    )
    expect run_command(approve_site) == CommandResult {
      stdout: """
        Standing on 2027-01-06

        Unit A-1: ON THE SCHEDULE
          Balance 200.00, last paid on 2026-12-10
        {notified_lines.replace("11-26, 12-25", holidays)}

        APPROVED: auction on 2027-01-13, unless a payment comes in first

        """,
    }
  })
}

test "one file's columns and header checks mean nothing in another" with scenarios {
  site = Site {
    ..notified,
    unit_columns: "unit,jurisdiction,date,checked 2027-01-04",
    units: ["A-1,north,soon,yes"],
  }

  with_site(site.files(), () => {
    write_file(
      "site/charges.csv",
      "unit,date,amount,hold,tenant since\nA-1,2026-10-01,240.00,yes,2027-01-01\n",
    )
    write_file(
      "site/payments.csv",
      "unit,date,amount,jurisdiction,on hold,tenant_since\n"
        + "A-1,2026-12-10,40.00,south,yes,2027-01-01\n",
    )
    expect run_command(plan_site) == CommandResult {
      stdout: """
        Plan on 2027-01-06 for an auction on 2027-01-13

        Unit A-1: READY
          Balance 200.00, last paid on 2026-12-10

        1 ready, 0 needing notices, 0 not that day, 0 stopped, 0 left out

        """,
    }
  })
}
