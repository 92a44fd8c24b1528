// The command line. README.md has the files' layouts and the exit codes.
import cli
import io
import system
import time
import unicode
import ./approval
import ./calendar { CalendarGap, Day }
import ./facility { Law }
import ./plan_report
import ./records/rows { BadRecord }
import ./report
import ./rules { Rules }
import ./sale
import ./standing { UnknownNotice }
import ./stop { Stop }
import ./unit { Unit }

// Schedules lien notices for overdue storage units, by the rules that you supply. FOLDER holds
// units.csv, charges.csv, payments.csv, notices.csv and rules/JURISDICTION.txt.
data Options { command: Command }

type Command =
  | schedule(folder: cli.File, ScheduleOptions)  // print each unit's standing and dates
  | approve(folder: cli.File, ApproveOptions)    // say whether an auction may be held on a date
  | plan(folder: cli.File, PlanOptions)          // say which units can be sold on a fixed day

data ScheduleOptions {
  on: time.Date,  // the date to work out the standing for, as YYYY-MM-DD
  unit: Text?,    // print only this unit
}

data ApproveOptions {
  on: time.Date,       // the date to work out the standing for, as YYYY-MM-DD
  unit: Text,          // the unit to be auctioned
  auction: time.Date,  // the proposed date of the auction
}

data PlanOptions {
  on: time.Date,       // the date to work out the standing for, as YYYY-MM-DD
  auction: time.Date,  // the day of the sale
  unit: Text?,         // plan only this unit
}

Options is cli.Cli { command as "COMMAND" }
ScheduleOptions is cli.Cli { on as "--on DATE", unit as "--unit UNIT" }

ApproveOptions is cli.Cli {
  on as "--on DATE", unit as "--unit UNIT", auction as "--auction DATE"
}

PlanOptions is cli.Cli {
  on as "--on DATE", auction as "--auction DATE", unit as "--unit UNIT"
}

type NoSuchUnit { name: Text }

// `is_ok` is false if a unit was stopped or an auction was refused.
type Output { text: Text, is_ok: Bool }

fn find_unit(units: [Unit], name: Str) -> Unit {
  key = unicode.name_key(name)
  units.first_where(unit => unicode.name_key(unit.name) == key) else fail NoSuchUnit { name }
}

// Calls `visit` with each unit and its law, or with just the one that's named.
fn each_unit(folder: Path, only: Text?, visit: fn(Unit, Law)) {
  var units = facility.read_units(folder)
  if only is some(name) { units = [find_unit(units, name)] }

  var laws = Map<Text, Law>()
  for unit in units {
    law = laws.get_or_insert_by(
      unit.jurisdiction,
      () => facility.read_law(folder, unit.jurisdiction),
    )
    visit(unit, law)
  }
}

// Calls `answer` with a unit's rules. It fails with a Stop if there are none, or they don't cover
// its case.
fn by_rules<T>(law: Law, answer: fn(Rules) -> T fails CalendarGap | UnknownNotice) -> T {
  match law {
    :unknown(stop) => fail stop
    :known(rules) => answer(rules) catch e {
      fail match e {
        CalendarGap(gap) => Stop.calendar_gap(gap)
        UnknownNotice(unknown) => Stop.unknown_notice(unknown.sending)
      }
    }
  }
}

fn stopped(unit: Unit, stop: Stop, today: Day) -> Output {
  Output { text: stop.describe(unit, today), is_ok: false }
}

fn schedule(folder: Path, options: ScheduleOptions) -> Output {
  today = options.on.day_number()
  var output = Output { text: "Standing on {options.on}\n", is_ok: true }
  each_unit(folder, options.unit, (unit, law) => {
    section = by_rules(law, rules => {
      Output {
        text: report.describe(unit, rules, standing.assess(unit, rules, today), today),
        is_ok: true,
      }
    }) catch stop {
      stopped(unit, stop, today)
    }

    output.text.add("\n{section.text}")
    if not section.is_ok { output.is_ok = false }
  })

  output
}

fn approve(folder: Path, options: ApproveOptions) -> Output {
  unit = find_unit(facility.read_units(folder), options.unit)
  today = options.on.day_number()
  auction = options.auction.day_number()
  section = by_rules(facility.read_law(folder, unit.jurisdiction), rules => {
    decision = approval.decide(unit, rules, today, auction)
    description = report.describe(unit, rules, decision.standing, today)
    verdict = report.verdict(unit, rules, decision, today, auction)
    Output { text: "{description}\n{verdict}", is_ok: decision.refusal is none }
  }) catch stop {
    stopped(unit, stop, today)
  }

  Output { ..section, text: "Standing on {options.on}\n\n{section.text}" }
}

fn plan(folder: Path, options: PlanOptions) -> Output {
  today = options.on.day_number()
  auction = options.auction.day_number()
  var groups = plan_report.Groups()
  each_unit(folder, options.unit, (unit, law) => {
    by_rules(law, rules => {
      groups.add(unit, rules, sale.plan(unit, rules, today, auction), today, auction)
    }) catch stop {
      groups.add_stopped(unit, stop, today)
    }
  })

  Output {
    text: "Plan on {options.on} for an auction on {options.auction}\n{groups.text()}",
    is_ok: not groups.has_stopped(),
  }
}

fn run(command: Command) -> Output {
  match command {
    :schedule(folder, options) => schedule(folder.path(), options)
    :approve(folder, options) => approve(folder.path(), options)
    :plan(folder, options) => plan(folder.path(), options)
  }
}

fn report_error(exit_code: u8, message: Str) -> u8 {
  io.report(exit_code, "liens: {system.unquoted_line(message)}")
}

fn main() -> u8 {
  options = cli.read<Options>("liens", reject_repeats: true) catch e { return cli.report(e) }
  output = run(options.command) catch e {
    return report_error(2, match e {
      io.Error(unreadable) => "{unreadable}"
      BadRecord(bad) => "{bad.file}: {bad.message}"
      NoSuchUnit(unit) => "unit \"{unit.name}\" isn't in units.csv"
    })
  }

  io.with_stdout(add => add(output.text)) catch e {
    return report_error(3, "the output is incomplete: {e}")
  }

  if output.is_ok { 0 } else { 1 }
}
