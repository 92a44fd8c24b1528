// Words a unit's standing, with the lines of the rules behind each date.
import printf
import ./approval { Decision, decide }
import ./calendar { CalendarGap, Day, Wait, date_of, first_day, last_day, weekday_of }
import ./eligibility { Start }
import ./rules { Rules, Source }
import ./sale { Deadlines, Obstacle, Plan, plan }
import ./schedule { Schedule }
import ./standing { Standing, UnknownNotice, is_standing }
import ./unit { Unit }

pub fn rules_file(jurisdiction: Str) -> Text { "rules/{jurisdiction}.txt" }

type Report { file: Text, text: Text = "" }

fn Report.new(unit: Unit, standing: Str, today: Day) -> Report {
  var report = Report { file: rules_file(unit.jurisdiction) }
  report.add_line("Unit {unit.name}: {standing}")
  if unit.hold is some(reason) { report.say("On hold: {reason}") }

  last_paid = unit.account.last_payment_day(today).map(day => ", last paid on {date_of(day)}")
  report.say("Balance {unit.account.balance(today)}{last_paid else ""}")

  later = unit.account.payments.count(paid => paid.day > today)
    + unit.notices.count(sending => sending.day > today)
  if later > 0 {
    records = later.with_noun("payment or notice", "payments or notices")
    report.say("Not counted: {records} dated after {date_of(today)}")
  }

  report
}

// The files' text is in most lines, and mustn't be able to forge one or drive the terminal.
fn Report.add_line(edit self, line: Str) {
  @text.add("{printf.replace_control_chars(line.replace("\t", " "))}\n")
}

fn Report.say(edit self, line: Str) { @add_line("  {line}") }

fn Report.cite(edit self, sources: [Source]) {
  for source in sources.sorted_by(each => each.line).chunks_by(each => each.line) {
    @add_line("      {@file}:{source[0].line}: {source[0].text}")
  }
}

pub fn stopped(unit: Unit, reasons: [Text], today: Day) -> Text {
  var report = Report(unit, "STOPPED, for lack of rules", today)
  for reason in reasons { report.say(reason) }
  report.text
}

pub fn gap_reason(unit: Unit, gap: CalendarGap) -> Text {
  file = rules_file(unit.jurisdiction)
  match gap {
    :unlisted_year(year) => "{file}: no rule for \"holidays {year.zero_pad(4)}\""
    :after_year_9999 => "{file}: the schedule would go past the year 9999"
  }
}

pub fn unknown_notice_reason(unit: Unit, unknown: UnknownNotice) -> Text {
  file = rules_file(unit.jurisdiction)
  "{file}: no rule for \"{unknown.sending.name.written}\", sent on {date_of(unknown.sending.day)}"
}

pub fn describe(unit: Unit, rules: Rules, standing: Standing, today: Day) -> Text {
  // No command can print dates that weren't worked out for this unit, these rules and this day.
  proved require is_standing(unit, rules, today, standing)

  heading = match standing {
    :below_minimum => if unit.account.balance(today) > 0 {
      "owes too little to qualify"
    } else {
      "paid up"
    }
    :too_recent(_) => "doesn't qualify yet"
    :scheduled(_, _) => "ON THE SCHEDULE"
  }

  var report = Report(unit, heading, today)
  match standing {
    :below_minimum => report.cite([rules.sources.minimum])
    :too_recent(start) => {
      report.add_start("Unless more is paid, qualifies on", rules, start)
    }
    :scheduled(start, schedule) => {
      report.add_start("Notices count from", rules, start)
      report.add_schedule(rules, schedule, today)
    }
  }

  report.text
}

fn Report.add_start(edit self, lead: Str, rules: Rules, start: Start) {
  var sources: List<Source> = [
    rules.sources.minimum,
    rules.sources.overdue,
    rules.sources.partial_payment,
  ]
  reason = if start.restarted_on is some(paid) {
    if rules.partial_payment == :restarts_everything {
      sources += closures_in_wait(rules, rules.overdue, paid, start.day)
    }

    "the payment on {date_of(paid)} restarted the process"
  } else {
    sources += closures_in_wait(rules, rules.overdue, start.owed_since, start.day)
    "{rules.minimum} or more unpaid since {date_of(start.owed_since)}"
  }

  @say("{lead} {date_of(start.day)}: {reason}")
  @cite(sources)
}

fn Report.add_schedule(edit self, rules: Rules, schedule: Schedule, today: Day) {
  for position, step in schedule.steps {
    notice = rules.notices[position]
    wait_over = schedule.allowed_from(position + 1)
    action = if step.is_done() { "sent on" } else { "SEND on" }
    @say(
      "{notice.name.written}: {action} {date_of(step.day)}, wait through {date_of(wait_over - 1)}"
    )
    if not step.is_done() and step.last_sent is some(sent) {
      @say(
        "  The one sent on {date_of(sent)} doesn't count, since it came before {date_of(step.allowed_from)}"
      )
    }

    @cite(
      [notice.source]
        + closures(rules, max(step.allowed_from, today), step.day)
        + closures_in_wait(rules, notice.wait, step.day, wait_over)
    )
  }

  is_all_sent = schedule.steps.all(step => step.is_done())
  condition = if is_all_sent { "" } else { ", if the notices are sent on those dates" }
  @say("Earliest auction: {date_of(schedule.auction)}{condition}")
  @cite(
    [rules.notices[rules.notices.size - 1].source]
      + closures(rules, max(schedule.auction_allowed_from, today), schedule.auction)
  )
}

// Returns the rules that made a wait longer than its number of days.
fn closures_in_wait(rules: Rules, wait: Wait, start: Day, over: Day) -> List<Source> {
  match wait.counting {
    :every_day => []
    :business_days => closures(rules, start + 1, over)
    :ending_on_business_day => closures(rules, start + wait.days, over)
  }
}

// Whether `source` is the line that closes `day`. A holiday on a closed weekday changes nothing.
spec fn closes(rules: Rules, source: Source, day: Int) -> Bool {
  if day < first_day or day > last_day or rules.calendar.is_business_day(day) { return false }
  if rules.calendar.closed_weekdays.has(weekday_of(day)) {
    return source == rules.sources.closed_weekdays
  }

  rules.sources.holidays.get(date_of(day).year) == source
}

// Returns the rules that close any day from `first` up to, but not including, `end`.
fn closures(rules: Rules, first: Day, end: Int) -> List<Source> {
  // Each closed day has its line, and there's no other.
  claim every day in Int(first)..end {
    rules.calendar.is_business_day(day) or any source in result { closes(rules, source, day) }
  }

  claim every source in result {
    any day in Int(first)..end { closes(rules, source, day) }
  }

  var sources = List<Source>()
  for day in Int(first)..end {
    if rules.calendar.closed_weekdays.has(weekday_of(day)) {
      sources.push_unique(rules.sources.closed_weekdays)
    } else if rules.calendar.holidays.has(day) {
      source = rules.sources.holidays.get(date_of(day).year) else panic("each holiday has a line")
      sources.push_unique(source)
    }
  }

  sources
}

pub fn verdict(unit: Unit, rules: Rules, decision: Decision, today: Day, auction: Day) -> Text {
  proved require decide(unit, rules, today, auction) returns made
    and made.refusal == decision.refusal

  var report = Report { file: rules_file(unit.jurisdiction) }
  refusal = decision.refusal else {
    report.add_line("APPROVED: auction on {date_of(auction)}, unless a payment comes in first")
    return report.text
  }

  reason = match refusal {
    :on_hold => "the unit is on hold"
    :not_on_schedule => "the unit isn't on the schedule"
    :notice_not_sent(name) => "\"{name}\" still has to be sent"
    :before_earliest(earliest) => "the earliest date is {date_of(earliest)}"
    :closed_day => "that isn't a business day"
    :record_up_to_auction(day) => "a payment or notice is dated {date_of(day)}, after {date_of(today)}. Ask again with --on {date_of(day)}"
    :record_after_auction(day) =>
      "a payment or notice is dated {date_of(day)}, after the auction. Check its date"
  }

  report.add_line("NOT APPROVED: auction on {date_of(auction)}: {reason}")
  if refusal is :closed_day { report.cite(closures(rules, auction, auction + 1)) }
  report.text
}

// The units of a plan for a fixed auction day, each as it's printed.
pub type Groups {
  ready: List<Text> = [],
  needing_notices: List<(Day, Text)> = [],  // with the last day of the next notice
  not_that_day: List<Text> = [],
  stopped: List<Text> = [],
  left_out: Int = 0,
}

pub fn Groups.new() -> Groups { Groups {} }

pub fn Groups.add(edit self, unit: Unit, rules: Rules, found: Plan, today: Day, auction: Day) {
  proved require plan(unit, rules, today, auction) returns made and made == found

  match found {
    :left_out => @left_out += 1
    :ready => @ready.push(Report(unit, "READY", today).text)
    :needs_notices(deadlines) => {
      var report = Report(unit, "NEEDS NOTICES", today)
      report.add_deadlines(rules, deadlines)
      @needing_notices.push((deadlines.last_days[0], report.text))
    }
    :not_that_day(obstacle) => {
      var report = Report(unit, "NOT THAT DAY", today)
      report.say(obstacle_reason(obstacle, today))
      @not_that_day.push(report.text)
    }
  }
}

pub fn Groups.add_stopped(edit self, unit: Unit, reasons: [Text], today: Day) {
  @stopped.push(stopped(unit, reasons, today))
}

pub fn Groups.has_stopped(self) -> Bool { not @stopped.is_empty() }

pub fn Groups.text(self) -> Text {
  most_urgent_first = @needing_notices.sorted_by(unit => unit.0).map(unit => unit.1)
  counts = "{@ready.size} ready, {@needing_notices.size} needing notices, "
    + "{@not_that_day.size} not that day, {@stopped.size} stopped, {@left_out} left out\n"
  sections = @ready + most_urgent_first + @not_that_day + @stopped + [counts]
  "\n{sections.join("\n")}"
}

fn Report.add_deadlines(edit self, rules: Rules, deadlines: Deadlines) {
  for at, notice in rules.notices.last_items(deadlines.last_days.size) {
    last = date_of(deadlines.last_days[at])
    days = if at == 0 {
      "from {date_of(deadlines.first_day)} to {last}"
    } else {
      "after that wait, by {last}"
    }

    @say("{notice.name.written}: send {days}")
    @cite([notice.source])
  }
}

fn obstacle_reason(obstacle: Obstacle, today: Day) -> Text {
  match obstacle {
    :record_after_today(day) =>
      "A payment or notice is dated {date_of(day)}, after {date_of(today)}"
    :before_earliest(earliest) => "The earliest date is {date_of(earliest)}"
    :closed_day => "That isn't a business day"
    :on_hold => "The unit is on hold"
  }
}
