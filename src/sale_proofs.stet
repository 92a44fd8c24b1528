// The terms and the lemmas for sale.stet's claims, and the proof about holds. Nothing here runs.
part of sale

// Whether the rules permit a process from `start`, with notices on `days`, to end in `auction`.
// Each notice is either on file, or goes out on a business day from `today` on.
pub spec fn leads_to_sale(
  unit: Unit,
  rules: Rules,
  today: Int,
  start: Int,
  days: [Day],
  auction: Int,
) -> Bool {
  may_start(unit.account, rules, start, auction)
    and is_permitted(rules, unit.notices, start, today, days, auction)
}

// Whether these are the last days of the rules' last notices.
spec fn are_last_days(rules: Rules, last_days: [Day], auction: Int) -> Bool {
  sent_count = rules.notices.size - last_days.size
  sent_count >= 0 and every at, last in last_days {
    next = if at + 1 < last_days.size { last_days[at + 1] } else { auction }
    rules.calendar.is_last_start(rules.notices[sent_count + at].wait, last, next)
  }
}

// Whether `days` leaves the notices that were sent where they are, and has the rest on `last_days`.
pub spec fn follows(unit: Unit, rules: Rules, today: Int, last_days: [Day], days: [Day]) -> Bool {
  sent_count = rules.notices.size - last_days.size
  sent_count >= 0 and days.size == rules.notices.size and every position, day in days {
    if position < sent_count {
      is_latest_sending(unit.notices, rules.notices[position], day, today)
    } else {
      day == last_days[position - sent_count] and day >= today
    }
  }
}

// Whether none of the last notices in `days` is after its last day.
pub spec fn is_in_time(days: [Day], last_days: [Day]) -> Bool {
  days.size >= last_days.size
    and every at, last in last_days { days[days.size - last_days.size + at] <= last }
}

// If nothing more is paid, the schedule's start stays good, and no process ends before it does.
proof fn none_is_sooner(
  unit: Unit,
  rules: Rules,
  today: Day,
  standing: Standing,
  schedule: Schedule,
) {
  spec first = schedule.allowed_from(0)

  require is_standing(unit, rules, today, standing)
    and not has_record_between(unit, today, last_day)
  require standing is :too_recent(start) | :scheduled(start, _) and start.day == first
  require every days: [Day], auction: Int {
    if is_permitted(rules, unit.notices, first, today, days, auction) {
      schedule.auction <= auction
    }
  }

  claim every later: Int {
    if later >= today { may_start(unit.account, rules, first, later) }
  }

  claim every other: Int, days: [Day], auction: Int {
    if leads_to_sale(unit, rules, today, other, days, auction) { schedule.auction <= auction }
  }

  if standing is :too_recent(start) | :scheduled(start, _) {
    prove every later: Int {
      if later >= today { may_start(unit.account, rules, first, later) }
    } by {
      start_holds(unit.account, rules, today, start, later)
    }

    prove every other: Int, days: [Day], auction: Int {
      if leads_to_sale(unit, rules, today, other, days, auction) { schedule.auction <= auction }
    } by {
      no_step_is_sooner(rules, unit.notices, other, today, days, auction, days.size)
    }
  }
}

// If the schedule can make the auction, then so can the last days, and no later ones can.
proof fn last_days_are_exact(
  unit: Unit,
  rules: Rules,
  today: Day,
  schedule: Schedule,
  last_days: [Day],
  auction: Day,
) {
  spec start = schedule.allowed_from(0)
  spec soonest = schedule.steps.map(step => step.day)
  spec sent_count = schedule.steps.size - last_days.size

  require is_known_schedule(rules, unit.notices, start, today, schedule)
  require is_permitted(rules, unit.notices, start, today, soonest, schedule.auction)
  require auction >= schedule.auction and rules.calendar.is_business_day(auction)
  require are_last_days(rules, last_days, auction) and last_days.size > 0
  require schedule.steps.find_where(step => not step.is_done()) == sent_count
  require may_start(unit.account, rules, start, auction)

  claim today <= schedule.steps[sent_count].day <= last_days[0]
  claim any days: [Day] {
    leads_to_sale(unit, rules, today, start, days, auction)
      and follows(unit, rules, today, last_days, days)
  }

  claim every other: Int, days: [Day] {
    if leads_to_sale(unit, rules, today, other, days, auction) { is_in_time(days, last_days) }
  }

  // Once one notice is left to send, so is each that follows it.
  prove every position in sent_count..soonest.size {
    soonest[position] >= today and rules.calendar.is_business_day(soonest[position])
  }

  more_time_is_enough(rules.calendar, rules.notices[rules.notices.size - 1].wait)
  prove every at, last in last_days { soonest[sent_count + at] <= last } by {
    meets_last_day(rules, unit.notices, start, today, soonest, last_days, auction, at)
  }

  prove every other: Int, days: [Day] {
    if leads_to_sale(unit, rules, today, other, days, auction) { is_in_time(days, last_days) }
  } by {
    prove every at, last in last_days { days[sent_count + at] <= last } by {
      meets_last_day(rules, unit.notices, other, today, days, last_days, auction, at)
    }
  }

  // The notices that were sent stay where they are, and their waits are still over.
  spec latest = soonest[..sent_count] + last_days
  prove follows(unit, rules, today, last_days, latest)
  prove is_permitted(rules, unit.notices, start, today, latest, auction) by {
    if sent_count > 0 {
      more_time_is_enough(rules.calendar, rules.notices[sent_count - 1].wait)
    }
  }
}

// A notice that leads to the auction is no later than its last day, since the next one isn't.
proof fn meets_last_day(
  rules: Rules,
  sent: [Sending],
  start: Int,
  today: Int,
  days: [Day],
  last_days: [Day],
  auction: Int,
  at: Int,
) {
  require is_permitted(rules, sent, start, today, days, auction)
  require are_last_days(rules, last_days, auction) and 0 <= at < last_days.size

  spec sent_count = days.size - last_days.size

  require every later, last in last_days {
    last >= today or rules.calendar.is_business_day(days[sent_count + later])
  }

  claim days[sent_count + at] <= last_days[at]

  decreases last_days.size - at

  if at + 1 < last_days.size {
    meets_last_day(rules, sent, start, today, days, last_days, auction, at + 1)
  }

  more_time_is_enough(rules.calendar, rules.notices[sent_count + at].wait)
}

// A hold keeps a unit out of the sale, and changes no other answer and no stop.
pub proof fn hold_changes_only_a_sale(
  unit: Unit,
  reason: Text,
  rules: Rules,
  today: Day,
  auction: Day,
) {
  require unit.hold is none

  spec held = Unit { ..unit, hold: reason }

  claim if plan(unit, rules, today, auction) returns found {
    plan(held, rules, today, auction) returns other
      and other == if found is :ready | :needs_notices(_) { :not_that_day(:on_hold) } else { found }
  }

  claim if plan(unit, rules, today, auction) fails CalendarGap(gap) {
    plan(held, rules, today, auction) fails CalendarGap(other) and other == gap
  }

  claim if plan(unit, rules, today, auction) fails UnknownNotice(unknown) {
    plan(held, rules, today, auction) fails UnknownNotice(other) and other == unknown
  }
}
