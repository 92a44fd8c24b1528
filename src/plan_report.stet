// Lays out what `plan` prints: each unit under its answer, with the most urgent first, and counts.
import ./calendar { Day, date_of }
import ./rules { Rules }
import ./sale { Deadlines, Obstacle, Plan, plan }
import ./section { Section }
import ./stop { Stop }
import ./unit { Unit }

// The units of a plan for a fixed auction day, each as it's printed.
pub type Groups {
  ready: List<Text> = [],
  needing_notices: List<(Day, Text)> = [],  // with the last day of the next notice
  not_that_day: List<Text> = [],
  stopped: List<Text> = [],
  left_out: Int = 0,
}

pub fn Groups.new() -> Groups { Groups {} }

pub fn Groups.add(edit self, unit: Unit, rules: Rules, found: Plan, today: Day, auction: Day) {
  proved require plan(unit, rules, today, auction) returns made and made == found

  match found {
    :left_out => @left_out += 1
    :ready => @ready.push(Section(unit, "READY", today).text)
    :needs_notices(deadlines) => {
      var section = Section(unit, "NEEDS NOTICES", today)
      add_deadlines(edit section, rules, deadlines)
      @needing_notices.push((deadlines.last_days[0], section.text))
    }
    :not_that_day(obstacle) => {
      var section = Section(unit, "NOT THAT DAY", today)
      section.say(obstacle_reason(obstacle, today))
      @not_that_day.push(section.text)
    }
  }
}

pub fn Groups.add_stopped(edit self, unit: Unit, stop: Stop, today: Day) {
  @stopped.push(stop.describe(unit, today))
}

pub fn Groups.has_stopped(self) -> Bool { not @stopped.is_empty() }

pub fn Groups.text(self) -> Text {
  most_urgent_first = @needing_notices.sorted_by(unit => unit.0).map(unit => unit.1)
  counts = "{@ready.size} ready, {@needing_notices.size} needing notices, "
    + "{@not_that_day.size} not that day, {@stopped.size} stopped, {@left_out} left out\n"
  sections = @ready + most_urgent_first + @not_that_day + @stopped + [counts]
  "\n{sections.join("\n")}"
}

fn add_deadlines(edit section: Section, rules: Rules, deadlines: Deadlines) {
  for at, notice in rules.notices.last_items(deadlines.last_days.size) {
    last = date_of(deadlines.last_days[at])
    days = if at == 0 {
      "from {date_of(deadlines.first_day)} to {last}"
    } else {
      "after that wait, by {last}"
    }

    section.say("{notice.name.written}: send {days}")
    section.cite([notice.source])
  }
}

fn obstacle_reason(obstacle: Obstacle, today: Day) -> Text {
  match obstacle {
    :record_after_today(day) =>
      "A payment or notice is dated {date_of(day)}, after {date_of(today)}"
    :before_earliest(earliest) => "The earliest date is {date_of(earliest)}"
    :closed_day => "That isn't a business day"
    :on_hold => "The unit is on hold"
  }
}
