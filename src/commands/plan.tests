// The `plan` command. A hold cuts most answers short, so the generated cases here have none.
import server/scenarios { CommandResult, read_file, run_command, write_file }
import ../main { Site, with_site, write_site }
import ../model { Case, ModelDay, date }

test "a plan gives its groups in order, and counts them" with scenarios {
  site = Site {
    units: [
      "C-1,east", "A-3,north", "B-1,south", "A-2,north", "A-4,north", "A-1,north", "A-5,north",
    ],
    charges: [
      "A-3,2026-12-15,120.00", "B-1,2026-11-01,170.00", "A-2,2026-11-01,120.00",
      "A-4,2026-11-01,120.00", "A-1,2026-10-01,240.00", "A-5,2026-11-01,120.00",
      "A-5,2027-01-07,120.00",
    ],
    payments: ["A-4,2026-12-01,120.00", "A-1,2026-12-10,40.00", "A-5,2026-12-01,21.00"],
    notices: [
      "A-3,2027-01-04,Preliminary notice",
      "A-2,2026-12-28,Preliminary notice",
      "A-1,2026-11-02,Preliminary notice",
      "A-1,2026-12-18,Notice of sale",
    ],
  }

  with_site(site.files(), () => {
    expect run_command("plan site --on 2027-01-06 --auction 2027-02-10") == CommandResult {
      exit_code: 1,
      stdout: """
        Plan on 2027-01-06 for an auction on 2027-02-10

        Unit A-1: READY
          Balance 200.00, last paid on 2026-12-10

        Unit B-1: NEEDS NOTICES
          Balance 170.00
          Default notice: send from 2027-01-06 to 2027-01-15
              rules/south.txt:4: notice 1: Default notice, wait 10 days ending on a business day
          First ad: send after that wait, by 2027-01-26
              rules/south.txt:5: notice 2: First ad, wait 6 days
          Second ad: send after that wait, by 2027-02-02
              rules/south.txt:6: notice 3: Second ad, wait 7 days

        Unit A-2: NEEDS NOTICES
          Balance 120.00
          Notice of sale: send from 2027-01-12 to 2027-01-19
              rules/north.txt:5: notice 2: Notice of sale, wait 15 business days

        Unit A-3: NOT THAT DAY
          Balance 120.00
          The earliest date is 2027-02-24

        Unit C-1: STOPPED, for lack of rules
          Balance 0.00
          rules/east.txt: no such file or folder

        1 ready, 2 needing notices, 1 not that day, 1 stopped, 2 left out

        """,
    }
  })
}

test "a notice's first day may be its last, and a day later is too late" with scenarios {
  site = Site {
    units: ["B-2,south", "B-1,south"],
    charges: ["B-2,2026-11-01,170.00", "B-1,2026-11-01,170.00"],
    payments: ["B-2,2027-01-06,20.00"],
    notices: [
      "B-2,2026-11-12,Default notice",
      "B-2,2026-12-01,First ad",
      "B-2,2026-12-08,Second ad",
    ],
  }

  with_site(site.files(), () => {
    expect run_command("plan site --on 2027-01-06 --auction 2027-02-02") == CommandResult {
      stdout: """
        Plan on 2027-01-06 for an auction on 2027-02-02

        Unit B-1: NEEDS NOTICES
          Balance 170.00
          Default notice: send from 2027-01-06 to 2027-01-06
              rules/south.txt:4: notice 1: Default notice, wait 10 days ending on a business day
          First ad: send after that wait, by 2027-01-18
              rules/south.txt:5: notice 2: First ad, wait 6 days
          Second ad: send after that wait, by 2027-01-25
              rules/south.txt:6: notice 3: Second ad, wait 7 days

        Unit B-2: NOT THAT DAY
          Balance 150.00, last paid on 2027-01-06
          The earliest date is 2027-02-03

        0 ready, 1 needing notices, 1 not that day, 0 stopped, 0 left out

        """,
    }
  })
}

test "the most urgent notice comes first, and ties keep their order" with scenarios {
  site = Site {
    units: ["B-2,south", "A-3,north", "B-1,south", "A-2,north"],
    charges: [
      "B-2,2026-11-01,170.00", "A-3,2026-12-15,120.00", "B-1,2026-11-01,170.00",
      "A-2,2026-11-01,120.00",
    ],
    payments: ["B-2,2027-01-06,20.00"],
    notices: [
      "B-2,2026-11-12,Default notice",
      "B-2,2026-12-01,First ad",
      "B-2,2026-12-08,Second ad",
      "A-3,2027-01-04,Preliminary notice",
      "A-2,2026-12-28,Preliminary notice",
    ],
  }

  with_site(site.files(), () => {
    expect run_command("plan site --on 2027-01-06 --auction 2027-03-02") == CommandResult {
      stdout: """
        Plan on 2027-01-06 for an auction on 2027-03-02

        Unit A-3: NEEDS NOTICES
          Balance 120.00
          Preliminary notice: send from 2027-01-15 to 2027-01-21
              rules/north.txt:4: notice 1: Preliminary notice, wait 14 days
          Notice of sale: send after that wait, by 2027-02-05
              rules/north.txt:5: notice 2: Notice of sale, wait 15 business days

        Unit B-2: NEEDS NOTICES
          Balance 150.00, last paid on 2027-01-06
          Default notice: send from 2027-01-07 to 2027-02-03
              rules/south.txt:4: notice 1: Default notice, wait 10 days ending on a business day
          First ad: send after that wait, by 2027-02-15
              rules/south.txt:5: notice 2: First ad, wait 6 days
          Second ad: send after that wait, by 2027-02-22
              rules/south.txt:6: notice 3: Second ad, wait 7 days

        Unit B-1: NEEDS NOTICES
          Balance 170.00
          Default notice: send from 2027-01-06 to 2027-02-03
              rules/south.txt:4: notice 1: Default notice, wait 10 days ending on a business day
          First ad: send after that wait, by 2027-02-15
              rules/south.txt:5: notice 2: First ad, wait 6 days
          Second ad: send after that wait, by 2027-02-22
              rules/south.txt:6: notice 3: Second ad, wait 7 days

        Unit A-2: NEEDS NOTICES
          Balance 120.00
          Notice of sale: send from 2027-01-12 to 2027-02-05
              rules/north.txt:5: notice 2: Notice of sale, wait 15 business days

        0 ready, 4 needing notices, 0 not that day, 0 stopped, 0 left out

        """,
    }
  })
}

test "a unit that can't be sold that day gets the first reason" with scenarios {
  site = Site {
    units: ["A-6,north", "A-1,north", "A-2,north", "B-3,south"],
    charges: [
      "A-6,2026-10-01,240.00", "A-1,2026-10-01,240.00", "A-2,2026-11-01,120.00",
      "B-3,2026-11-01,170.00",
    ],
    payments: ["A-6,2027-01-08,10.00", "A-6,2027-12-28,230.00", "A-1,2026-12-10,40.00"],
    notices: [
      "A-6,2026-11-02,Preliminary notice",
      "A-6,2026-12-18,Notice of sale",
      "A-1,2026-11-02,Preliminary notice",
      "A-1,2026-12-18,Notice of sale",
      "A-2,2026-12-28,Preliminary notice",
      "B-3,2026-11-12,Default notice",
      "B-3,2026-12-01,First ad",
      "B-3,2026-12-08,Second ad",
    ],
  }

  with_site(site.files(), () => {
    expect run_command("plan site --on 2027-01-06 --auction 2027-01-18") == CommandResult {
      stdout: """
        Plan on 2027-01-06 for an auction on 2027-01-18

        Unit B-3: READY
          Balance 170.00

        Unit A-6: NOT THAT DAY
          Balance 240.00
          Not counted: 2 payments or notices dated after 2027-01-06
          A payment or notice is dated 2027-12-28, after 2027-01-06

        Unit A-1: NOT THAT DAY
          Balance 200.00, last paid on 2026-12-10
          That isn't a business day

        Unit A-2: NOT THAT DAY
          Balance 120.00
          The earliest date is 2027-02-04

        1 ready, 0 needing notices, 3 not that day, 0 stopped, 0 left out

        """,
    }
  })
}

test "a plan stops only the units that need a year with no holidays listed" with scenarios {
  site = Site {
    units: ["A-2,north", "A-4,north", "B-3,south"],
    charges: ["A-2,2026-11-01,120.00", "A-4,2026-11-01,120.00", "B-3,2026-11-01,170.00"],
    payments: ["A-4,2026-12-01,120.00"],
    notices: [
      "A-2,2026-12-28,Preliminary notice",
      "B-3,2026-11-12,Default notice",
      "B-3,2026-12-01,First ad",
      "B-3,2026-12-08,Second ad",
    ],
  }

  with_site(site.files(), () => {
    expect run_command("plan site --on 2027-12-01 --auction 2028-01-12") == CommandResult {
      exit_code: 1,
      stdout: """
        Plan on 2027-12-01 for an auction on 2028-01-12

        Unit B-3: READY
          Balance 170.00

        Unit A-2: STOPPED, for lack of rules
          Balance 120.00
          rules/north.txt: no rule for "holidays 2028"

        1 ready, 0 needing notices, 0 not that day, 1 stopped, 1 left out

        """,
    }
  })
}

test "a plan for one unit counts only that unit" with scenarios {
  site = Site {
    units: ["A-1,north", "A-4,north"],
    charges: ["A-1,2026-10-01,240.00", "A-4,2026-11-01,120.00"],
    payments: ["A-1,2026-12-10,40.00", "A-4,2026-12-01,120.00"],
    notices: ["A-1,2026-11-02,Preliminary notice", "A-1,2026-12-18,Notice of sale"],
  }

  with_site(site.files(), () => {
    expect run_command("plan site --on 2027-01-06 --auction 2027-02-10 --unit a-4")
      == CommandResult {
        stdout: """
          Plan on 2027-01-06 for an auction on 2027-02-10

          0 ready, 0 needing notices, 0 not that day, 0 stopped, 1 left out

          """,
      }
  })
}

test "all that plan prints matches a model" (drawn: Case, delay: ModelDay) with scenarios {
  set_time_limit(120s)
  with_site([], () => {
    for today in 0..=70 by 7 {
      // As they're drawn, most units have a later record, which leaves nothing to plan.
      for case in [drawn.without_holds(), drawn.without_holds().as_of(today)] {
        write_site(case.files())
        for auction in [today + delay - 1, today + delay + 10] {
          printed = run_command("plan site --on {date(today)} --auction {date(auction)}")
          expect (printed.exit_code, printed.stdout) == case.plan(today, auction)
        }
      }
    }
  })
}

// The next test uses the model only for its files and its closed days, so it doesn't share its
// reading of the rules.

// Returns the name and the last day of each notice in a plan.
fn last_days_in(printed: Str) -> List<(Text, Text)> {
  printed.lines()
    .filter(line => line.contains(": send "))
    .map(line => (Text(line.trim().cut(':').0), Text(line.last_bytes(10))))
}

// Whether U0's auction is approved on `today`, with these notices on file beside the `earlier`
// ones.
fn is_approved(earlier: Str, sent: [(Text, Text)], today: Str, auction: Str) -> Bool {
  write_file("site/notices.csv", earlier + sent.map(((name, day)) => "U0,{day},{name}\n").join(""))
  run_command("approve site --on {today} --unit U0 --auction {auction}").exit_code == 0
}

test "a manager who meets each last day gets the auction, and one who misses any doesn't" (
  drawn: Case,
  delay: ModelDay,
) with scenarios {
  set_time_limit(120s)
  with_site([], () => {
    for today in 0..=70 by 7 {
      case = drawn.without_holds().as_of(today)
      write_site(case.files())
      earlier = read_file("site/notices.csv") else panic("it was just written")
      auction = date(today + delay + 5)
      printed = run_command("plan site --on {date(today)} --unit U0 --auction {auction}").stdout
      expect printed.contains("U0: READY") == is_approved(earlier, [], date(today), auction)

      on_time = last_days_in(printed)
      (_, final_day) = on_time.last() else continue
      expect is_approved(earlier, on_time, final_day, auction)
      expect is_approved(earlier, on_time, auction, auction)

      // One notice slips by a business day, alone or with all those after it.
      for first in 0..on_time.size {
        var late = copy on_time
        for at in first..late.size {
          late[at].1 = case.units()[0].business_day_after(late[at].1)
          expect not is_approved(earlier, late, auction, auction)
        }
      }
    }
  })
}
