// The `schedule` command. A hold cuts most of `approve`'s answers short, so the generated cases
// that it's asked about here have none.
import server/scenarios { CommandResult, read_file, run_command, write_file }
import ../main { Site, example_files, schedule_of, schedule_site, with_site, write_site }
import ../model { Case, ModelDay, date }

const example_output: [u8] = embed "../../test/example.out"

test "every unit is reported, though one has no rules" with scenarios {
  with_site(example_files(), () => {
    expect run_command("schedule site --on 2027-01-06")
      == CommandResult { exit_code: 1, stdout: example_output.utf8_lossy() }
  })
}

test "one unit can be asked for" with scenarios {
  with_site(example_files(), () => {
    expect schedule_of("b-202") == CommandResult {
      stdout: """
        Standing on 2027-01-06

        Unit B-202: paid up
          Balance 0.00, last paid on 2026-12-03
              rules/southport.txt:2: minimum owed: 50.00  # Code 12.1

        """,
    }
  })
}

test "a tenant who came off the schedule and qualifies again gets each notice anew" with scenarios {
  site = Site {
    units: ["A-1,north"],
    charges: ["A-1,2026-10-01,120.00", "A-1,2026-12-01,120.00"],
    payments: ["A-1,2026-11-20,120.00"],
    notices: ["A-1,2026-11-02,Preliminary notice", "A-1,2026-11-17,Notice of sale"],
  }

  with_site(site.files(), () => {
    expect run_command(schedule_site) == CommandResult {
      stdout: """
        Standing on 2027-01-06

        Unit A-1: ON THE SCHEDULE
          Balance 120.00, last paid on 2026-11-20
          Notices count from 2027-01-01: 100.00 or more unpaid since 2026-12-01
              rules/north.txt:1: minimum owed: 100.00
              rules/north.txt:2: overdue for: 30 days
              rules/north.txt:3: partial payment: continues
          Preliminary notice: SEND on 2027-01-06, wait through 2027-01-20
            The one sent on 2026-11-02 doesn't count, since it came before 2027-01-01
              rules/north.txt:4: notice 1: Preliminary notice, wait 14 days
          Notice of sale: SEND on 2027-01-21, wait through 2027-02-11
            The one sent on 2026-11-17 doesn't count, since it came before 2027-01-21
              rules/north.txt:5: notice 2: Notice of sale, wait 15 business days
              rules/north.txt:6: closed weekdays: saturday, sunday
          Earliest auction: 2027-02-12, if the notices are sent on those dates
              rules/north.txt:5: notice 2: Notice of sale, wait 15 business days

        """,
    }
  })
}

test "all that schedule and approve print matches a model" (drawn: Case, delay: ModelDay)
    with scenarios {
  set_time_limit(120s)
  case = drawn.without_holds()
  with_site(case.files(), () => {
    for today in 0..=70 by 5 {
      printed = run_command("schedule site --on {date(today)}")
      expect (printed.exit_code, printed.stdout) == case.schedule(today)

      auction = today + delay
      for unit in case.units() {
        verdict = run_command(
          "approve site --on {date(today)} --unit {unit.name} --auction {date(auction)}"
        )
        expect (verdict.exit_code, verdict.stdout) == unit.approve(today, auction)
      }
    }
  })
}

// The next two tests use the model only for its files, so they don't share its reading of the
// rules.

// Returns the date that follows `lead` in the first line that has it.
fn date_after(lead: Str, printed: Str) -> Text? { (try printed.cut_text(lead).1).first_bytes(10) }

test "a manager who follows the schedule gets the auction that it offered, and none sooner" (
  drawn: Case,
) with scenarios {
  set_time_limit(120s)
  case = drawn.without_holds()
  with_site(case.files(), () => {
    write_file("site/notices.csv", "unit,date,notice\n")

    // Every charge and payment is dated by day 30.
    printed = run_command("schedule site --on {date(30)} --unit U0").stdout
    auction = date_after("Earliest auction: ", printed) else return
    for line in printed.lines() {
      (name, some(rest)) = line.trim().cut_text(": SEND on ") else continue
      expect run_command("approve site --on {rest[..10]} --unit U0 --auction {auction}").exit_code
        == 1

      write_file(
        "site/notices.csv",
        "{read_file("site/notices.csv") else ""}U0,{rest[..10]},{name}\n",
      )
      again = run_command("schedule site --on {rest[..10]} --unit U0").stdout
      expect date_after("Earliest auction: ", again) == auction
    }

    for day in 30..90 {
      verdict = run_command("approve site --on {date(day)} --unit U0 --auction {date(day)}")
      expect (verdict.exit_code == 0) == (date(day) == auction)
      if date(day) == auction { return }
    }

    expect false
  })
}

test "closed days that aren't quoted make no difference to a unit" (case: Case) with scenarios {
  set_time_limit(120s)
  with_site([], () => {
    for today in 0..=70 by 7 {
      write_site(case.files())
      printed = run_command("schedule site --on {date(today)} --unit U0")
      if printed.exit_code != 0 { continue }

      for file in ["rules/place0.txt", "rules/place1.txt"] {
        var quoted_only = ""
        for line in (read_file("site/{file}") else "").lines() {
          is_closing = line.starts_with("closed") or line.starts_with("holidays")
          is_kept = not is_closing or printed.stdout.contains(line)
          quoted_only.add(if is_kept { "{line}\n" } else { "{line.cut(':').0}: none\n" })
        }

        write_file("site/{file}", quoted_only)
      }

      expect run_command("schedule site --on {date(today)} --unit U0") == printed
    }
  })
}
