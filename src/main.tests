// Runs the real main on a simulated machine, with a facility's folder at site/. The command line is
// tested at the end of this file. The other tests that run main are in commands/, by subject.
import server/scenarios { CommandResult, run_command, start_command, write_file }

// Each file is a path within the folder, and its text.
pub fn write_site(files: [(Text, Text)]) {
  for (path, text) in files { write_file("site/{path}", text) }
}

// Runs `scene` in a new folder. A test that tries many folders starts with no files, and calls
// `write_site` for each.
pub fn with_site(files: [(Text, Text)], scene: fn()) {
  scenarios.run(main, autostart: false, () => {
    write_site(files)
    scene()
  })
}

const example_records = embed "../example/"
const example_rules = embed "../example/rules/"

pub fn example_files() -> List<(Text, Text)> {
  example_records.map(((name, bytes)) => (Text(name), bytes.utf8_lossy()))
    + example_rules.map(((name, bytes)) => ("rules/{name}", bytes.utf8_lossy()))
}

pub const north_rules = """
  minimum owed: 100.00
  overdue for: 30 days
  partial payment: continues
  notice 1: Preliminary notice, wait 14 days
  notice 2: Notice of sale, wait 15 business days
  closed weekdays: saturday, sunday
  holidays 2026: 11-26, 12-25
  holidays 2027: 01-01, 01-18, 02-15
  """

const south_rules = """
  minimum owed: 50.00
  overdue for: 10 days
  partial payment: restarts notices
  notice 1: Default notice, wait 10 days ending on a business day
  notice 2: First ad, wait 6 days
  notice 3: Second ad, wait 7 days
  closed weekdays: sunday
  holidays: none
  """

// A facility for a worked example. Each list has the rows of one file, without its header.
pub data Site {
  unit_columns: Text = "unit,jurisdiction",
  units: List<Text>,
  charges: List<Text>,
  payments: List<Text> = [],
  notices: List<Text> = [],
  north: Text = north_rules,
}

pub fn Site.files(self) -> List<(Text, Text)> {
  [
    ("units.csv", "{@unit_columns}\n{@units.join("\n")}\n"),
    ("charges.csv", "unit,date,amount\n{@charges.join("\n")}\n"),
    ("payments.csv", "unit,date,amount\n{@payments.join("\n")}\n"),
    ("notices.csv", "unit,date,notice\n{@notices.join("\n")}\n"),
    ("rules/north.txt", @north),
    ("rules/south.txt", south_rules),
  ]
}

// A-1 owes 200.00, has had both notices, and may be auctioned on 2027-01-13.
pub const notified = Site {
  units: ["A-1,north"],
  charges: ["A-1,2026-10-01,240.00"],
  payments: ["A-1,2026-12-10,40.00"],
  notices: ["A-1,2026-11-02,Preliminary notice", "A-1,2026-12-18,Notice of sale"],
}

pub const schedule_site = "schedule site --on 2027-01-06"
pub const approve_site = "approve site --on 2027-01-06 --unit A-1 --auction 2027-01-13"
pub const plan_site = "plan site --on 2027-01-06 --auction 2027-01-13"
pub const every_command: [Str] = [schedule_site, approve_site, plan_site]

// What's printed after the balance of `notified`'s unit.
pub const notified_lines = """
    Notices count from 2026-11-01: 100.00 or more unpaid since 2026-10-01
        rules/north.txt:1: minimum owed: 100.00
        rules/north.txt:2: overdue for: 30 days
        rules/north.txt:3: partial payment: continues
    Preliminary notice: sent on 2026-11-02, wait through 2026-11-16
        rules/north.txt:4: notice 1: Preliminary notice, wait 14 days
    Notice of sale: sent on 2026-12-18, wait through 2027-01-12
        rules/north.txt:5: notice 2: Notice of sale, wait 15 business days
        rules/north.txt:6: closed weekdays: saturday, sunday
        rules/north.txt:7: holidays 2026: 11-26, 12-25
        rules/north.txt:8: holidays 2027: 01-01, 01-18, 02-15
    Earliest auction: 2027-01-13
        rules/north.txt:5: notice 2: Notice of sale, wait 15 business days
  """

// What `approve_site` prints for `notified`. `not_counted` is the line about any later records.
pub fn notified_report(verdict: Str, not_counted: Str = "") -> Text {
  """
    Standing on 2027-01-06

    Unit A-1: ON THE SCHEDULE
      Balance 200.00, last paid on 2026-12-10
    {not_counted}{notified_lines}

    {verdict}

    """
}

pub fn schedule_of(unit: Str, today: Str = "2027-01-06") -> CommandResult {
  run_command("schedule site --on {today} --unit {unit}")
}

pub fn last_line(result: CommandResult) -> (Int, Text) {
  (result.exit_code, result.stdout.lines().last() else "")
}

test "bad records or arguments print no dates at all" with scenarios {
  with_site(example_files(), () => {
    expect schedule_of("Z-9")
      == CommandResult { exit_code: 2, stderr: "liens: unit \"Z-9\" isn't in units.csv\n" }
    expect run_command("schedule other --on 2027-01-06") == CommandResult {
      exit_code: 2,
      stderr: "liens: \"other/units.csv\": no such file or folder\n",
    }

    expect run_command("schedule site").exit_code == 2
    expect schedule_of("A-101", "2027-02-30").exit_code == 2

    write_file("site/payments.csv", "unit,date,amount\nA101,2027-01-05,440.00")
    expect schedule_of("A-101") == CommandResult {
      exit_code: 2,
      stderr: "liens: payments.csv: unit \"A101\" isn't in units.csv, on line 2\n",
    }
  })
}

test "an option that's given twice is refused, so no answer is taken for another's" with scenarios {
  (command, option) = each(
    ("approve site --unit B-201 --unit A-101 --auction 2027-01-13", "--unit"),
    ("approve site --unit A-101 --auction 2027-01-12 --auction 2027-01-13", "--auction"),
    ("plan site --auction 2027-01-12 --auction 2027-01-13", "--auction"),
    ("schedule site --unit C-301 --unit B-202", "--unit"),
    ("schedule site --unit B-202 --on 2026-12-02", "--on"),
  )
  with_site(example_files(), () => {
    expect run_command("{command} --on 2027-01-06")
      == CommandResult { exit_code: 2, stderr: "liens: {option} was given twice (see --help)\n" }
  })
}

test "a reader that goes away ends the tool with 141" with scenarios {
  with_site(example_files(), () => {
    process = start_command("schedule site --on 2027-01-06")
    process.close_output()
    expect process.wait_for_exit(1m) == 141
  })
}
