// Words a unit's standing and the verdict on its auction, with the rules behind each date.
import ./approval { Decision, decide }
import ./calendar { Day, Wait, date_of, first_day, last_day, weekday_of }
import ./eligibility { Start }
import ./rules { Rules, Source }
import ./schedule { Schedule }
import ./section { Section }
import ./standing { Standing, is_standing }
import ./unit { Unit }

pub fn describe(unit: Unit, rules: Rules, standing: Standing, today: Day) -> Text {
  // No command can print dates that weren't worked out for this unit, these rules and this day.
  proved require is_standing(unit, rules, today, standing)

  heading = match standing {
    :below_minimum => if unit.account.balance(today) > 0 {
      "owes too little to qualify"
    } else {
      "paid up"
    }
    :too_recent(_) => "doesn't qualify yet"
    :scheduled(_, _) => "ON THE SCHEDULE"
  }

  var section = Section(unit, heading, today)
  match standing {
    :below_minimum => section.cite([rules.sources.minimum])
    :too_recent(start) => {
      add_start(edit section, "Unless more is paid, qualifies on", rules, start)
    }
    :scheduled(start, schedule) => {
      add_start(edit section, "Notices count from", rules, start)
      add_schedule(edit section, rules, schedule, today)
    }
  }

  section.text
}

fn add_start(edit section: Section, lead: Str, rules: Rules, start: Start) {
  var sources: List<Source> = [
    rules.sources.minimum,
    rules.sources.overdue,
    rules.sources.partial_payment,
  ]
  reason = if start.restarted_on is some(paid) {
    if rules.partial_payment == :restarts_everything {
      sources += closures_in_wait(rules, rules.overdue, paid, start.day)
    }

    "the payment on {date_of(paid)} restarted the process"
  } else {
    sources += closures_in_wait(rules, rules.overdue, start.owed_since, start.day)
    "{rules.minimum} or more unpaid since {date_of(start.owed_since)}"
  }

  section.say("{lead} {date_of(start.day)}: {reason}")
  section.cite(sources)
}

fn add_schedule(edit section: Section, rules: Rules, schedule: Schedule, today: Day) {
  for position, step in schedule.steps {
    notice = rules.notices[position]
    wait_over = schedule.allowed_from(position + 1)
    action = if step.is_done() { "sent on" } else { "SEND on" }
    section.say(
      "{notice.name.written}: {action} {date_of(step.day)}, wait through {date_of(wait_over - 1)}"
    )
    if not step.is_done() and step.last_sent is some(sent) {
      section.say(
        "  The one sent on {date_of(sent)} doesn't count, since it came before {date_of(step.allowed_from)}"
      )
    }

    section.cite(
      [notice.source]
        + closures(rules, max(step.allowed_from, today), step.day)
        + closures_in_wait(rules, notice.wait, step.day, wait_over)
    )
  }

  is_all_sent = schedule.steps.all(step => step.is_done())
  condition = if is_all_sent { "" } else { ", if the notices are sent on those dates" }
  section.say("Earliest auction: {date_of(schedule.auction)}{condition}")
  section.cite(
    [rules.notices[rules.notices.size - 1].source]
      + closures(rules, max(schedule.auction_allowed_from, today), schedule.auction)
  )
}

// Returns the rules that made a wait longer than its number of days.
fn closures_in_wait(rules: Rules, wait: Wait, start: Day, over: Day) -> List<Source> {
  match wait.counting {
    :every_day => []
    :business_days => closures(rules, start + 1, over)
    :ending_on_business_day => closures(rules, start + wait.days, over)
  }
}

// Whether `source` is the line that closes `day`. A holiday on a closed weekday changes nothing.
spec fn closes(rules: Rules, source: Source, day: Int) -> Bool {
  if day < first_day or day > last_day or rules.calendar.is_business_day(day) { return false }
  if rules.calendar.closed_weekdays.has(weekday_of(day)) {
    return source == rules.sources.closed_weekdays
  }

  rules.sources.holidays.get(date_of(day).year) == source
}

// Returns the rules that close any day from `first` up to, but not including, `end`.
fn closures(rules: Rules, first: Day, end: Int) -> List<Source> {
  // Each closed day has its line, and there's no other.
  claim every day in Int(first)..end {
    rules.calendar.is_business_day(day) or any source in result { closes(rules, source, day) }
  }

  claim every source in result {
    any day in Int(first)..end { closes(rules, source, day) }
  }

  var sources = List<Source>()
  for day in Int(first)..end {
    if rules.calendar.closed_weekdays.has(weekday_of(day)) {
      sources.push_unique(rules.sources.closed_weekdays)
    } else if rules.calendar.holidays.has(day) {
      source = rules.sources.holidays.get(date_of(day).year) else panic("each holiday has a line")
      sources.push_unique(source)
    }
  }

  sources
}

pub fn verdict(unit: Unit, rules: Rules, decision: Decision, today: Day, auction: Day) -> Text {
  proved require decide(unit, rules, today, auction) returns made
    and made.refusal == decision.refusal

  var section = Section.without_heading(unit)
  refusal = decision.refusal else {
    section.add_line("APPROVED: auction on {date_of(auction)}, unless a payment comes in first")
    return section.text
  }

  reason = match refusal {
    :on_hold => "the unit is on hold"
    :not_on_schedule => "the unit isn't on the schedule"
    :notice_not_sent(name) => "\"{name}\" still has to be sent"
    :before_earliest(earliest) => "the earliest date is {date_of(earliest)}"
    :closed_day => "that isn't a business day"
    :record_up_to_auction(day) => "a payment or notice is dated {date_of(day)}, after {date_of(today)}. Ask again with --on {date_of(day)}"
    :record_after_auction(day) =>
      "a payment or notice is dated {date_of(day)}, after the auction. Check its date"
  }

  section.add_line("NOT APPROVED: auction on {date_of(auction)}: {reason}")
  if refusal is :closed_day { section.cite(closures(rules, auction, auction + 1)) }
  section.text
}
