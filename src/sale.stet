// Plans for an auction whose day is already fixed, supposing that nothing more is paid.
import ./approval { last_record_between }
import ./calendar { Day, last_day }
import ./records { Unit }
import ./rules { Rules }
import ./schedule { plan }
import ./standing { assess }

pub type Obstacle =
  | later_record(Day)  // the latest payment or notice, which is dated after today
  | before_earliest(Day)
  | closed_day

// The notices that are left to send, which are always the rules' last ones.
pub data Deadlines {
  first_day: Day,        // when the first of them can go out
  last_days: List<Day>,  // one for each, in order
}

pub type Outlook = left_out | not_that_day(Obstacle) | ready | needs_notices(Deadlines)

// Fails, with an UnknownNotice or a CalendarGap, if the rules don't cover the case.
pub fn outlook(unit: Unit, rules: Rules, today: Day, auction: Day) -> Outlook {
  standing = assess(unit, rules, today)
  if standing is not :below_minimum and last_record_between(unit, today, last_day) is some(day) {
    return :not_that_day(:later_record(day))
  }

  schedule = match standing {
    :below_minimum => return :left_out
    :too_recent(start) => plan(rules, unit.notices, start.day, today)
    :scheduled(_, soonest) => soonest
  }

  if auction < schedule.auction { return :not_that_day(:before_earliest(schedule.auction)) }
  if not rules.calendar.is_open(auction) { return :not_that_day(:closed_day) }

  sent_count = schedule.steps.find_where(step => not step.is_done()) else return :ready
  :needs_notices(Deadlines {
    first_day: schedule.steps[sent_count].day,
    last_days: count_back(rules, sent_count, auction),
  })
}

// Returns the last day of each notice after the first `sent_count`.
fn count_back(rules: Rules, sent_count: Size, auction: Day) -> List<Day> {
  var days = List<Day>(), next = auction
  for position in reverse sent_count..rules.notices.size {
    next = rules.calendar.last_start(rules.notices[position].wait, next)
    days.insert(0, next)
  }

  days
}
