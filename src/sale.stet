// Plans for an auction whose day is already fixed, supposing that nothing more is paid.
// sale_and_approval.stet proves that these plans agree with `approve`.
part sale_proofs

import ./calendar { CalendarGap, Day, last_day, more_time_is_enough }
import ./eligibility { has_minimum_balance, may_start, start_holds }
import ./rules { Rules }
import ./schedule {
  Schedule, Sending, earliest_schedule, is_known_schedule, is_latest_sending, is_permitted,
  no_step_is_sooner,
}
import ./standing { Standing, UnknownNotice, assess, is_standing, names_every_notice }
import ./unit { Unit, has_record_between, last_record_between }

pub type Obstacle =
  | record_after_today(Day)  // the latest payment or notice, which is dated after today
  | before_earliest(Day)
  | closed_day
  | on_hold

// The notices that are left to send, which are always the rules' last ones.
pub data Deadlines {
  first_day: Day,        // when the first of them can go out
  last_days: List<Day>,  // one for each, in order
}

pub type Plan = left_out | not_that_day(Obstacle) | ready | needs_notices(Deadlines)

// Fails, with an UnknownNotice or a CalendarGap, if the rules don't cover the case.
pub fn plan(unit: Unit, rules: Rules, today: Day, auction: Day) -> Plan {
  claim if succeeds {
    (result is :left_out) == not has_minimum_balance(unit.account, rules, today)
  }

  // A record that's left uncounted comes before every other answer, and the latest is named.
  claim if succeeds and result is not :left_out {
    (result is :not_that_day(:record_after_today(_))) == has_record_between(unit, today, last_day)
  }

  claim if succeeds and result is :not_that_day(:record_after_today(day)) {
    has_record_between(unit, day - 1, day) and not has_record_between(unit, day, last_day)
  }

  claim if succeeds and result is :not_that_day(:closed_day) {
    rules.calendar.knows(auction) and not rules.calendar.is_business_day(auction)
  }

  // Nobody is told that a unit on hold can be sold that day, and no other is said to be on hold.
  claim if succeeds and result is :ready | :needs_notices(_) { unit.hold is none }
  claim if succeeds and result is :not_that_day(:on_hold) { unit.hold is not none }

  // An earliest date is after the sale day. A permitted process ends then, and none ends sooner.
  claim if succeeds and result is :not_that_day(:before_earliest(earliest)) {
    auction < earliest
      and any start: Int, days: [Day] { leads_to_sale(unit, rules, today, start, days, earliest) }
  }

  claim every start: Int, days: [Day], other: Int {
    if succeeds
        and result is :not_that_day(:before_earliest(earliest))
        and leads_to_sale(unit, rules, today, start, days, other) {
      earliest <= other
    }
  }

  // The last days are as the owner defines them, whatever the unlisted years' holidays are.
  claim every fuller: Rules {
    if succeeds and result is :needs_notices(deadlines) and rules.allows(fuller) {
      are_last_days(fuller, deadlines.last_days, auction)
    }
  }

  claim if succeeds and result is :needs_notices(deadlines) {
    deadlines.last_days.size > 0 and today <= deadlines.first_day <= deadlines.last_days[0]
  }

  // Sending each notice on its last day leads to the sale, and no later day does.
  claim if succeeds and result is :needs_notices(deadlines) {
    any start: Int, days: [Day] {
      leads_to_sale(unit, rules, today, start, days, auction)
        and follows(unit, rules, today, deadlines.last_days, days)
        and names_every_notice(unit, rules, start, today)
    }
  }

  claim every start: Int, days: [Day] {
    if succeeds
        and result is :needs_notices(deadlines)
        and leads_to_sale(unit, rules, today, start, days, auction) {
      is_in_time(days, deadlines.last_days)
    }
  }

  // What a stop names is really missing.
  claim if fails CalendarGap(:unlisted_year(year)) { rules.calendar.lacks_year(year) }
  claim if fails UnknownNotice(unknown) {
    unit.notices.has(unknown.sending)
      and every notice in rules.notices { not unknown.sending.is_of(notice) }
  }

  standing = assess(unit, rules, today)
  if standing is not :below_minimum and last_record_between(unit, today, last_day) is some(day) {
    return :not_that_day(:record_after_today(day))
  }

  schedule = match standing {
    :below_minimum => return :left_out
    :too_recent(later) => earliest_schedule(rules, unit.notices, later.day, today)
    :scheduled(_, present) => present
  }

  proof none_is_sooner(unit, rules, today, standing, schedule)
  if auction < schedule.auction { return :not_that_day(:before_earliest(schedule.auction)) }
  if not rules.calendar.is_open(auction) { return :not_that_day(:closed_day) }

  sent_count =
    schedule.steps.find_where(step => not step.is_done()) else return unless_held(unit, :ready)
  last_days = count_back(rules, sent_count, auction)
  proof last_days_are_exact(unit, rules, today, schedule, last_days, auction)
  deadlines = Deadlines { first_day: schedule.steps[sent_count].day, last_days }
  unless_held(unit, :needs_notices(deadlines))
}

// The hold is looked at last, so that it can't hide a stop.
fn unless_held(unit: Unit, take offer: Plan) -> Plan {
  if unit.hold is none { offer } else { :not_that_day(:on_hold) }
}

// Returns the last day of each notice after the first `sent_count`.
fn count_back(rules: Rules, sent_count: Size, auction: Day) -> List<Day> {
  proved require sent_count <= rules.notices.size
  claim if succeeds {
    result.size == rules.notices.size - sent_count and are_last_days(rules, result, auction)
  }

  claim every fuller: Rules {
    if succeeds and rules.allows(fuller) { are_last_days(fuller, result, auction) }
  }

  claim if fails :unlisted_year(year) { rules.calendar.lacks_year(year) }

  var days = List<Day>(), next = auction
  for position in reverse sent_count..rules.notices.size {
    invariant days.size == rules.notices.size - position
    invariant next == (days.first() else auction)

    // The notices that have been counted back so far have their last days.
    invariant are_last_days(rules, days, auction)

    next = rules.calendar.last_start(rules.notices[position].wait, next)
    days.insert(0, next)
  }

  days
}
