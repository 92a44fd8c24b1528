// Plans for an auction whose day is already fixed, supposing that nothing more is paid.
import ./calendar { CalendarGap, Day, last_day, more_time_is_enough }
import ./eligibility { has_minimum_balance, may_start, start_holds }
import ./rules { Rules }
import ./schedule {
  Schedule, Sending, is_known_schedule, is_latest_sending, is_permitted, no_step_is_sooner,
  earliest_schedule,
}
import ./standing { Standing, UnknownNotice, assess, is_standing, names_every_notice }
import ./unit { Unit, has_record_between, last_record_between }

pub type Obstacle =
  | record_after_today(Day)  // the latest payment or notice, which is dated after today
  | before_earliest(Day)
  | closed_day
  | on_hold

// The notices that are left to send, which are always the rules' last ones.
pub data Deadlines {
  first_day: Day,        // when the first of them can go out
  last_days: List<Day>,  // one for each, in order
}

pub type Plan = left_out | not_that_day(Obstacle) | ready | needs_notices(Deadlines)

// Whether the rules permit a process from `start`, with notices on `days`, to end in `auction`.
// Each notice is either on file, or goes out on a business day from `today` on.
pub spec fn leads_to_sale(
  unit: Unit,
  rules: Rules,
  today: Int,
  start: Int,
  days: [Day],
  auction: Int,
) -> Bool {
  may_start(unit.account, rules, start, auction)
    and is_permitted(rules, unit.notices, start, today, days, auction)
}

// Whether these are the last days of the rules' last notices.
spec fn are_last_days(rules: Rules, last_days: [Day], auction: Int) -> Bool {
  sent_count = rules.notices.size - last_days.size
  sent_count >= 0 and every at, last in last_days {
    next = if at + 1 < last_days.size { last_days[at + 1] } else { auction }
    rules.calendar.is_last_start(rules.notices[sent_count + at].wait, last, next)
  }
}

// Whether `days` leaves the notices that were sent where they are, and has the rest on `last_days`.
pub spec fn follows(unit: Unit, rules: Rules, today: Int, last_days: [Day], days: [Day]) -> Bool {
  sent_count = rules.notices.size - last_days.size
  sent_count >= 0 and days.size == rules.notices.size and every position, day in days {
    if position < sent_count {
      is_latest_sending(unit.notices, rules.notices[position], day, today)
    } else {
      day == last_days[position - sent_count] and day >= today
    }
  }
}

// Whether none of the last notices in `days` is after its last day.
pub spec fn is_in_time(days: [Day], last_days: [Day]) -> Bool {
  days.size >= last_days.size
    and every at, last in last_days { days[days.size - last_days.size + at] <= last }
}

// Fails, with an UnknownNotice or a CalendarGap, if the rules don't cover the case.
pub fn plan(unit: Unit, rules: Rules, today: Day, auction: Day) -> Plan {
  claim if succeeds {
    (result is :left_out) == not has_minimum_balance(unit.account, rules, today)
  }

  // A record that's left uncounted comes before every other answer, and the latest is named.
  claim if succeeds and result is not :left_out {
    (result is :not_that_day(:record_after_today(_))) == has_record_between(unit, today, last_day)
  }

  claim if succeeds and result is :not_that_day(:record_after_today(day)) {
    has_record_between(unit, day - 1, day) and not has_record_between(unit, day, last_day)
  }

  claim if succeeds and result is :not_that_day(:closed_day) {
    rules.calendar.knows(auction) and not rules.calendar.is_business_day(auction)
  }

  // Nobody is told that a unit on hold can be sold that day, and no other is said to be on hold.
  claim if succeeds and result is :ready | :needs_notices(_) { unit.hold is none }
  claim if succeeds and result is :not_that_day(:on_hold) { unit.hold is not none }

  // An earliest date is after the sale day. A permitted process ends then, and none ends sooner.
  claim if succeeds and result is :not_that_day(:before_earliest(earliest)) {
    auction < earliest
      and any start: Int, days: [Day] { leads_to_sale(unit, rules, today, start, days, earliest) }
  }

  claim every start: Int, days: [Day], other: Int {
    if succeeds
        and result is :not_that_day(:before_earliest(earliest))
        and leads_to_sale(unit, rules, today, start, days, other) {
      earliest <= other
    }
  }

  // The last days are as the owner defines them, whatever the unlisted years' holidays are.
  claim every fuller: Rules {
    if succeeds and result is :needs_notices(deadlines) and rules.allows(fuller) {
      are_last_days(fuller, deadlines.last_days, auction)
    }
  }

  claim if succeeds and result is :needs_notices(deadlines) {
    deadlines.last_days.size > 0 and today <= deadlines.first_day <= deadlines.last_days[0]
  }

  // Sending each notice on its last day leads to the sale, and no later day does.
  claim if succeeds and result is :needs_notices(deadlines) {
    any start: Int, days: [Day] {
      leads_to_sale(unit, rules, today, start, days, auction)
        and follows(unit, rules, today, deadlines.last_days, days)
        and names_every_notice(unit, rules, start, today)
    }
  }

  claim every start: Int, days: [Day] {
    if succeeds
        and result is :needs_notices(deadlines)
        and leads_to_sale(unit, rules, today, start, days, auction) {
      is_in_time(days, deadlines.last_days)
    }
  }

  // What a stop names is really missing.
  claim if fails CalendarGap(:unlisted_year(year)) { rules.calendar.lacks_year(year) }
  claim if fails UnknownNotice(unknown) {
    unit.notices.has(unknown.sending)
      and every notice in rules.notices { not unknown.sending.is_of(notice) }
  }

  standing = assess(unit, rules, today)
  if standing is not :below_minimum and last_record_between(unit, today, last_day) is some(day) {
    return :not_that_day(:record_after_today(day))
  }

  schedule = match standing {
    :below_minimum => return :left_out
    :too_recent(later) => earliest_schedule(rules, unit.notices, later.day, today)
    :scheduled(_, present) => present
  }

  proof none_is_sooner(unit, rules, today, standing, schedule)
  if auction < schedule.auction { return :not_that_day(:before_earliest(schedule.auction)) }
  if not rules.calendar.is_open(auction) { return :not_that_day(:closed_day) }

  sent_count =
    schedule.steps.find_where(step => not step.is_done()) else return unless_held(unit, :ready)
  last_days = count_back(rules, sent_count, auction)
  proof last_days_are_exact(unit, rules, today, schedule, last_days, auction)
  deadlines = Deadlines { first_day: schedule.steps[sent_count].day, last_days }
  unless_held(unit, :needs_notices(deadlines))
}

// The hold is looked at last, so that it can't hide a stop.
fn unless_held(unit: Unit, take offer: Plan) -> Plan {
  if unit.hold is none { offer } else { :not_that_day(:on_hold) }
}

// Returns the last day of each notice after the first `sent_count`.
fn count_back(rules: Rules, sent_count: Size, auction: Day) -> List<Day> {
  proved require sent_count <= rules.notices.size
  claim if succeeds {
    result.size == rules.notices.size - sent_count and are_last_days(rules, result, auction)
  }

  claim every fuller: Rules {
    if succeeds and rules.allows(fuller) { are_last_days(fuller, result, auction) }
  }

  claim if fails :unlisted_year(year) { rules.calendar.lacks_year(year) }

  var days = List<Day>(), next = auction
  for position in reverse sent_count..rules.notices.size {
    invariant days.size == rules.notices.size - position
    invariant next == (days.first() else auction)

    // The notices that have been counted back so far have their last days.
    invariant are_last_days(rules, days, auction)

    next = rules.calendar.last_start(rules.notices[position].wait, next)
    days.insert(0, next)
  }

  days
}

// If nothing more is paid, the schedule's start stays good, and no process ends before it does.
proof fn none_is_sooner(
  unit: Unit,
  rules: Rules,
  today: Day,
  standing: Standing,
  schedule: Schedule,
) {
  spec first = schedule.allowed_from(0)

  require is_standing(unit, rules, today, standing)
    and not has_record_between(unit, today, last_day)
  require standing is :too_recent(start) | :scheduled(start, _) and start.day == first
  require every days: [Day], auction: Int {
    if is_permitted(rules, unit.notices, first, today, days, auction) {
      schedule.auction <= auction
    }
  }

  claim every later: Int {
    if later >= today { may_start(unit.account, rules, first, later) }
  }

  claim every other: Int, days: [Day], auction: Int {
    if leads_to_sale(unit, rules, today, other, days, auction) { schedule.auction <= auction }
  }

  if standing is :too_recent(start) | :scheduled(start, _) {
    prove every later: Int {
      if later >= today { may_start(unit.account, rules, first, later) }
    } by {
      start_holds(unit.account, rules, today, start, later)
    }

    prove every other: Int, days: [Day], auction: Int {
      if leads_to_sale(unit, rules, today, other, days, auction) { schedule.auction <= auction }
    } by {
      no_step_is_sooner(rules, unit.notices, other, today, days, auction, days.size)
    }
  }
}

// If the schedule can make the auction, then so can the last days, and no later ones can.
proof fn last_days_are_exact(
  unit: Unit,
  rules: Rules,
  today: Day,
  schedule: Schedule,
  last_days: [Day],
  auction: Day,
) {
  spec start = schedule.allowed_from(0)
  spec soonest = schedule.steps.map(step => step.day)
  spec sent_count = schedule.steps.size - last_days.size

  require is_known_schedule(rules, unit.notices, start, today, schedule)
  require is_permitted(rules, unit.notices, start, today, soonest, schedule.auction)
  require auction >= schedule.auction and rules.calendar.is_business_day(auction)
  require are_last_days(rules, last_days, auction) and last_days.size > 0
  require schedule.steps.find_where(step => not step.is_done()) == sent_count
  require may_start(unit.account, rules, start, auction)

  claim today <= schedule.steps[sent_count].day <= last_days[0]
  claim any days: [Day] {
    leads_to_sale(unit, rules, today, start, days, auction)
      and follows(unit, rules, today, last_days, days)
  }

  claim every other: Int, days: [Day] {
    if leads_to_sale(unit, rules, today, other, days, auction) { is_in_time(days, last_days) }
  }

  // Once one notice is left to send, so is each that follows it.
  prove every position in sent_count..soonest.size {
    soonest[position] >= today and rules.calendar.is_business_day(soonest[position])
  }

  more_time_is_enough(rules.calendar, rules.notices[rules.notices.size - 1].wait)
  prove every at, last in last_days { soonest[sent_count + at] <= last } by {
    meets_last_day(rules, unit.notices, start, today, soonest, last_days, auction, at)
  }

  prove every other: Int, days: [Day] {
    if leads_to_sale(unit, rules, today, other, days, auction) { is_in_time(days, last_days) }
  } by {
    prove every at, last in last_days { days[sent_count + at] <= last } by {
      meets_last_day(rules, unit.notices, other, today, days, last_days, auction, at)
    }
  }

  // The notices that were sent stay where they are, and their waits are still over.
  spec latest = soonest[..sent_count] + last_days
  prove follows(unit, rules, today, last_days, latest)
  prove is_permitted(rules, unit.notices, start, today, latest, auction) by {
    if sent_count > 0 {
      more_time_is_enough(rules.calendar, rules.notices[sent_count - 1].wait)
    }
  }
}

// A notice that leads to the auction is no later than its last day, since the next one isn't.
proof fn meets_last_day(
  rules: Rules,
  sent: [Sending],
  start: Int,
  today: Int,
  days: [Day],
  last_days: [Day],
  auction: Int,
  at: Int,
) {
  require is_permitted(rules, sent, start, today, days, auction)
  require are_last_days(rules, last_days, auction) and 0 <= at < last_days.size

  spec sent_count = days.size - last_days.size

  require every later, last in last_days {
    last >= today or rules.calendar.is_business_day(days[sent_count + later])
  }

  claim days[sent_count + at] <= last_days[at]

  decreases last_days.size - at

  if at + 1 < last_days.size {
    meets_last_day(rules, sent, start, today, days, last_days, auction, at + 1)
  }

  more_time_is_enough(rules.calendar, rules.notices[sent_count + at].wait)
}

// A hold keeps a unit out of the sale, and changes no other answer and no stop.
pub proof fn hold_changes_only_a_sale(
  unit: Unit,
  reason: Text,
  rules: Rules,
  today: Day,
  auction: Day,
) {
  require unit.hold is none

  spec held = Unit { ..unit, hold: reason }

  claim if plan(unit, rules, today, auction) returns found {
    plan(held, rules, today, auction) returns other
      and other == if found is :ready | :needs_notices(_) { :not_that_day(:on_hold) } else { found }
  }

  claim if plan(unit, rules, today, auction) fails CalendarGap(gap) {
    plan(held, rules, today, auction) fails CalendarGap(other) and other == gap
  }

  claim if plan(unit, rules, today, auction) fails UnknownNotice(unknown) {
    plan(held, rules, today, auction) fails UnknownNotice(other) and other == unknown
  }
}
