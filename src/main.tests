// These tests run the real main on a simulated machine, with a facility's folder at site/.
import server/scenarios { CommandResult, run_command, start_command, write_file }

// Each file is a path within the folder, and its text.
pub fn write_site(files: [(Text, Text)]) {
  for (path, text) in files { write_file("site/{path}", text) }
}

// Runs `scene` in a new folder. A test that tries many folders starts with no files, and calls
// `write_site` for each.
pub fn with_site(files: [(Text, Text)], scene: fn()) {
  scenarios.run(main, autostart: false, () => {
    write_site(files)
    scene()
  })
}

const example_records = embed "../example/"
const example_rules = embed "../example/rules/"

pub fn example_files() -> List<(Text, Text)> {
  example_records.map(((name, bytes)) => (Text(name), bytes.utf8_lossy()))
    + example_rules.map(((name, bytes)) => ("rules/{name}", bytes.utf8_lossy()))
}

pub const north_rules = """
  minimum owed: 100.00
  overdue for: 30 days
  partial payment: continues
  notice 1: Preliminary notice, wait 14 days
  notice 2: Notice of sale, wait 15 business days
  closed weekdays: saturday, sunday
  holidays 2026: 11-26, 12-25
  holidays 2027: 01-01, 01-18, 02-15
  """

const south_rules = """
  minimum owed: 50.00
  overdue for: 10 days
  partial payment: restarts notices
  notice 1: Default notice, wait 10 days ending on a business day
  notice 2: First ad, wait 6 days
  notice 3: Second ad, wait 7 days
  closed weekdays: sunday
  holidays: none
  """

// A facility for a worked example. Each list has the rows of one file, without its header.
pub data Site {
  unit_columns: Text = "unit,jurisdiction",
  units: List<Text>,
  charges: List<Text>,
  payments: List<Text> = [],
  notices: List<Text> = [],
  north: Text = north_rules,
}

pub fn Site.files(self) -> List<(Text, Text)> {
  [
    ("units.csv", "{@unit_columns}\n{@units.join("\n")}\n"),
    ("charges.csv", "unit,date,amount\n{@charges.join("\n")}\n"),
    ("payments.csv", "unit,date,amount\n{@payments.join("\n")}\n"),
    ("notices.csv", "unit,date,notice\n{@notices.join("\n")}\n"),
    ("rules/north.txt", @north),
    ("rules/south.txt", south_rules),
  ]
}

// A-1 owes 200.00, has had both notices, and may be auctioned on 2027-01-13.
pub const notified = Site {
  units: ["A-1,north"],
  charges: ["A-1,2026-10-01,240.00"],
  payments: ["A-1,2026-12-10,40.00"],
  notices: ["A-1,2026-11-02,Preliminary notice", "A-1,2026-12-18,Notice of sale"],
}

pub const schedule_site = "schedule site --on 2027-01-06"
pub const approve_site = "approve site --on 2027-01-06 --unit A-1 --auction 2027-01-13"
const plan_site = "plan site --on 2027-01-06 --auction 2027-01-13"
const every_command: [Str] = [schedule_site, approve_site, plan_site]

// What's printed after the balance of `notified`'s unit.
pub const notified_lines = """
    Notices count from 2026-11-01: 100.00 or more unpaid since 2026-10-01
        rules/north.txt:1: minimum owed: 100.00
        rules/north.txt:2: overdue for: 30 days
        rules/north.txt:3: partial payment: continues
    Preliminary notice: sent on 2026-11-02, wait through 2026-11-16
        rules/north.txt:4: notice 1: Preliminary notice, wait 14 days
    Notice of sale: sent on 2026-12-18, wait through 2027-01-12
        rules/north.txt:5: notice 2: Notice of sale, wait 15 business days
        rules/north.txt:6: closed weekdays: saturday, sunday
        rules/north.txt:7: holidays 2026: 11-26, 12-25
        rules/north.txt:8: holidays 2027: 01-01, 01-18, 02-15
    Earliest auction: 2027-01-13
        rules/north.txt:5: notice 2: Notice of sale, wait 15 business days
  """

pub fn schedule_of(unit: Str, today: Str = "2027-01-06") -> CommandResult {
  run_command("schedule site --on {today} --unit {unit}")
}

pub fn last_line(result: CommandResult) -> (Int, Text) {
  (result.exit_code, result.stdout.lines().last() else "")
}

test "each way of lacking rules stops the unit, and says what's lacking" with scenarios {
  with_site(example_files(), () => {
    expect last_line(schedule_of("A-101", "2028-01-06"))
      == (1, "  rules/northland.txt: no rule for \"holidays 2028\"")
    expect last_line(schedule_of("B-201", "9999-12-30"))
      == (1, "  rules/southport.txt: the schedule would go past the year 9999")

    write_file("site/notices.csv", "unit,date,notice\nA-101,2026-12-01,Reminder")
    expect last_line(schedule_of("A-101"))
      == (1, "  rules/northland.txt: no rule for \"Reminder\", sent on 2026-12-01")

    write_file("site/rules/eastvale.txt", "minimum owed: 5")
    expect last_line(schedule_of("C-301")) == (1, "  rules/eastvale.txt: no rule for \"holidays\"")
    write_file("site/rules/eastvale.txt", "\nminimum owed")
    expect last_line(schedule_of("C-301")) == (1, "  rules/eastvale.txt:2: expected RULE: VALUE")
    write_file("site/rules/eastvale.txt", concat(["# Act ", [0xa7], " 3"]))
    expect last_line(schedule_of("C-301")) == (1, "  rules/eastvale.txt: it isn't UTF-8 text")
  })
}

test "a jurisdiction can't be blank, or name a file outside rules/" with scenarios {
  with_site(example_files(), () => {
    units = "unit,jurisdiction\nA-101,\nA-102,../rules/northland\nB-201,\nB-202,\nB-203,\nC-301,"
    write_file("site/units.csv", units)
    expect last_line(schedule_of("A-101")) == (1, "  units.csv gives this unit no jurisdiction")
    expect schedule_of("A-102").stdout.contains("Unit A-102: STOPPED")
  })
}

test "bad records or arguments print no dates at all" with scenarios {
  with_site(example_files(), () => {
    expect schedule_of("Z-9")
      == CommandResult { exit_code: 2, stderr: "liens: unit \"Z-9\" isn't in units.csv\n" }
    expect run_command("schedule other --on 2027-01-06") == CommandResult {
      exit_code: 2,
      stderr: "liens: \"other/units.csv\": no such file or folder\n",
    }

    expect run_command("schedule site").exit_code == 2
    expect schedule_of("A-101", "2027-02-30").exit_code == 2

    write_file("site/payments.csv", "unit,date,amount\nA101,2027-01-05,440.00")
    expect schedule_of("A-101") == CommandResult {
      exit_code: 2,
      stderr: "liens: payments.csv: unit \"A101\" isn't in units.csv, on line 2\n",
    }
  })
}

test "no command goes on without one of the four files" with scenarios {
  lost = each("units.csv", "charges.csv", "payments.csv", "notices.csv")
  command =
    each("schedule site", "approve site --auction 2027-01-13", "plan site --auction 2027-01-13")
  with_site(example_files().filter(file => file.0 != lost), () => {
    expect run_command("{command} --on 2027-01-06 --unit A-101")
      == CommandResult { exit_code: 2, stderr: "liens: \"site/{lost}\": no such file or folder\n" }
  })
}

test "an option that's given twice is refused, so no answer is taken for another's" with scenarios {
  (command, option) = each(
    ("approve site --unit B-201 --unit A-101 --auction 2027-01-13", "--unit"),
    ("approve site --unit A-101 --auction 2027-01-12 --auction 2027-01-13", "--auction"),
    ("plan site --auction 2027-01-12 --auction 2027-01-13", "--auction"),
    ("schedule site --unit C-301 --unit B-202", "--unit"),
    ("schedule site --unit B-202 --on 2026-12-02", "--on"),
  )
  with_site(example_files(), () => {
    expect run_command("{command} --on 2027-01-06")
      == CommandResult { exit_code: 2, stderr: "liens: {option} was given twice (see --help)\n" }
  })
}

test "a reader that goes away ends the tool with 141" with scenarios {
  with_site(example_files(), () => {
    process = start_command("schedule site --on 2027-01-06")
    process.close_output()
    expect process.wait_for_exit(1m) == 141
  })
}

fn bad_record(message: Str) -> CommandResult {
  CommandResult { exit_code: 2, stderr: "liens: {message}\n" }
}

// What `approve_site` prints for `notified`. `not_counted` is the line about any later records.
pub fn notified_report(verdict: Str, not_counted: Str = "") -> Text {
  """
    Standing on 2027-01-06

    Unit A-1: ON THE SCHEDULE
      Balance 200.00, last paid on 2026-12-10
    {not_counted}{notified_lines}

    {verdict}

    """
}

test "a former tenant's debt doesn't get the next tenant's goods auctioned" with scenarios {
  site = Site {
    ..notified,
    unit_columns: "unit,jurisdiction,tenant since",
    units: ["A-1,north,2027-01-01"],
    charges: notified.charges + ["A-1,2027-01-01,120.00"],
  }

  with_site(site.files(), () => {
    expect run_command(each(approve_site, schedule_site)) == bad_record(
      "charges.csv: the row is dated before its unit's \"tenant since\", 2027-01-01, on line 2"
    )
  })
}

test "even a former tenant's row of 0.00 stops the run" with scenarios {
  site = Site {
    ..notified,
    unit_columns: "unit,jurisdiction,tenant since",
    units: ["A-1,north,2026-10-01"],
    payments: ["A-1,2026-09-30,0.00"],
  }

  with_site(site.files(), () => {
    expect run_command(schedule_site) == bad_record(
      "payments.csv: the row is dated before its unit's \"tenant since\", 2026-10-01, on line 2"
    )
  })
}

test "a first day's row, a later charge, a 0.00 and another unit block nothing" with scenarios {
  site = Site {
    ..notified,
    unit_columns: "unit,jurisdiction,tenant since",
    units: ["A-1,north,2026-10-01", "A-2,north,"],
    charges: notified.charges + ["A-1,2027-02-01,120.00", "A-2,2019-03-01,50.00"],
    payments: notified.payments + ["A-1,2027-02-01,0.00", "A-2,2027-02-01,50.00"],
  }

  with_site(site.files(), () => {
    expect run_command(approve_site) == CommandResult {
      stdout: notified_report("APPROVED: auction on 2027-01-13, unless a payment comes in first"),
    }
  })
}

test "a payment of twelve hundred isn't read as one" with scenarios {
  (payments, problem) = each(
    ("unit,date,amount,memo\nA-1,2027-01-05,1,200.00\n", "seems to go on in the next column"),
    ("unit,date,amount\nA-1,2027-01-05,1.200\n", "has three digits after its point"),
  )
  with_site(notified.files(), () => {
    write_file("site/payments.csv", payments)
    expect run_command(each(approve_site, schedule_site))
      == bad_record("payments.csv: the amount {problem}, so write it as in 1200.00, on line 2")
  })
}

test "other amounts are read, even before a cheque's number or a unit's" with scenarios {
  with_site(Site { ..notified, units: ["101,north"], notices: [] }.files(), () => {
    write_file(
      "site/charges.csv",
      "date,amount,unit\n2026-10-01,120,101\n2026-11-01,120.0000,101\n2026-12-01,120.5,101\n",
    )
    write_file(
      "site/payments.csv",
      """
        unit,date,amount,cheque
        101,2026-10-01,120.00,101
        101,2026-11-02,120,1002
        101,2026-12-03,100,cash

        """,
    )
    expect run_command(schedule_site) == CommandResult {
      stdout: """
        Standing on 2027-01-06

        Unit 101: owes too little to qualify
          Balance 20.50, last paid on 2026-12-03
              rules/north.txt:1: minimum owed: 100.00

        """,
    }
  })
}

test "a bad record stops a plan" with scenarios {
  site = Site { ..notified, payments: ["A-1,2026-12-10,40.00", "A-9,2027-01-05,200.00"] }
  with_site(site.files(), () => {
    expect run_command("plan site --on 2027-01-06 --auction 2027-02-10")
      == bad_record("payments.csv: unit \"A-9\" isn't in units.csv, on line 3")
  })
}

test "a minimum with three decimals stops its units" with scenarios {
  site = Site { ..notified, north: north_rules.replace("100.00", "1.200") }
  with_site(site.files(), () => {
    expect run_command("schedule site --on 2027-01-06") == CommandResult {
      exit_code: 1,
      stdout: """
        Standing on 2027-01-06

        Unit A-1: STOPPED, for lack of rules
          Balance 200.00, last paid on 2026-12-10
          rules/north.txt:1: expected an amount such as 100.00, or 0.01 if any debt is enough

        """,
    }
  })
}

test "a cell or a column's name of several lines stops every command" with scenarios {
  (file, text, line) = each(
    (
      "payments.csv",
      """
        unit,date,amount,method,memo
        A-3,2027-01-04,90.00,cash,rent
        A-2,2027-01-05,240.00,",arrears
        A-1,",",card,"

        """,
      3,
    ),
    (
      "payments.csv",
      "unit,date,amount,\"memo\nA-1,2027-01-04,200.00,cash\nA-1,2027-01-05,40.00,\"\n",
      1,
    ),
    (
      "notices.csv",
      "unit,date,notice,via,by\nA-2,2027-01-05,Notice of sale,\",Kim\nA-1,\",\",email,\"\n",
      2,
    ),
    ("units.csv", "unit,jurisdiction,size,note,hold\nA-1,north,\",gate,stay\nA-2,\",\",\",\n", 2),
    (
      "units.csv",
      "unit,size,note,jurisdiction,tenant since\nA-1,\",\",\",2027-01-01\nA-2,5x5,\",north,\n",
      2,
    ),
    ("units.csv", "unit,tenant,jurisdiction\nA-0,Ann Lee,north\nA-1,\",north\nB-1,\",south\n", 3),
    (
      "units.csv",
      "unit,jurisdiction,address,hold\nA-1,north,5 Elm St,\nA-2,north,\"12 Main St\nSpringfield\",\n",
      3,
    ),
  )
  site = Site { ..notified, units: ["A-1,north", "A-2,north", "A-3,north"] }
  with_site(site.files(), () => {
    write_file("site/{file}", text)
    for command in every_command {
      expect run_command(command) == bad_record(
        "{file}: a cell has a line break, on line {line}. Check for stray quotes, and keep each "
          + "cell on one line"
      )
    }
  })
}

test "a holiday that's lost in a comment stops the unit" with scenarios {
  north = north_rules.replace("11-26, 12-25", "01-01 # New Year, 11-26, 12-25 # Christmas")
  with_site(Site { ..notified, north }.files(), () => {
    expect run_command("approve site --on 2027-01-06 --unit A-1 --auction 2027-01-12")
      == CommandResult {
        exit_code: 1,
        stdout: """
          Standing on 2027-01-06

          Unit A-1: STOPPED, for lack of rules
            Balance 200.00, last paid on 2026-12-10
            rules/north.txt:7: a holiday seems to be in the comment

          """,
      }
  })
}

test "a column that's nearly named right stops every command" with scenarios {
  (name, cell, meant) = each(
    (each("on hold", "holds", "hold\u{a0}"), "bankruptcy stay", "hold"),
    (each("tenant_since", "Tenant_Since"), "2027-01-01", "tenant since"),
  )
  site = Site { ..notified, unit_columns: "unit,jurisdiction,{name}", units: ["A-1,north,{cell}"] }
  with_site(site.files(), () => {
    for command in every_command {
      expect run_command(command) == bad_record(
        "units.csv: the column \"{name}\" seems to mean \"{meant}\", so spell it just so"
      )
    }
  })
}

test "quotes within a line, other columns and other comments change no answer" with scenarios {
  holidays = "11-26, 12-25  # Code 10-12, Thanksgiving and Christmas"
  site = Site { ..notified, north: north_rules.replace("11-26, 12-25", holidays) }
  with_site(site.files(), () => {
    write_file(
      "site/units.csv",
      "unit,tenant,household,customer since,jurisdiction\r\n"
        + "A-1,\"Lee, Ann\",2,2027-01-01,\"north\"\r\n",
    )
    write_file(
      "site/payments.csv",
      "unit,date,amount,memo\nA-1,2026-12-10,40.00,\"A-1, 2026-12-10, said \"\"more soon\"\"\"\n",
    )
    expect run_command(approve_site) == CommandResult {
      stdout: """
        Standing on 2027-01-06

        Unit A-1: ON THE SCHEDULE
          Balance 200.00, last paid on 2026-12-10
        {notified_lines.replace("11-26, 12-25", holidays)}

        APPROVED: auction on 2027-01-13, unless a payment comes in first

        """,
    }
  })
}
