// Dates each notice, sent or not, and the auction that follows them.
import ./calendar { Day, known_wait_stands, more_time_is_enough }
import ./rules { Notice, NoticeName, Rules }

pub data Sending { name: NoticeName, day: Day }

pub fn Sending.is_of(self, notice: Notice) -> Bool { @name.key == notice.name.key }

pub data Step {
  allowed_from: Day,  // the day on which the wait before this notice has run out
  last_sent: Day?,    // This may be too early to count.
  day: Day,           // when it was sent, if that counts, or else the first day on which it can be
}

pub fn Step.is_done(self) -> Bool { @last_sent == @day }

// It has a step for each of the rules' notices.
pub data Schedule { steps: List<Step>, auction_allowed_from: Day, auction: Day }

// The auction is the step after the last notice.
pub fn Schedule.allowed_from(self, position: Size) -> Day {
  if position < @steps.size { @steps[position].allowed_from } else { @auction_allowed_from }
}

pub spec fn is_latest_sending(sent: [Sending], notice: Notice, day: Int, today: Int) -> Bool {
  day <= today
    and (any one in sent { one.is_of(notice) and one.day == day })
    and every other in sent { not (other.is_of(notice) and day < other.day <= today) }
}

// Whether everything before step number `position` leaves it free to happen on `day`. The auction
// is the step after the last notice.
spec fn is_late_enough(rules: Rules, start: Int, days: [Day], position: Int, day: Int) -> Bool {
  if position == 0 { return day >= start }
  0 < position <= min(days.size, rules.notices.size)
    and rules.calendar.has_run_out(rules.notices[position - 1].wait, days[position - 1], day)
}

spec fn is_available(rules: Rules, today: Int, day: Int) -> Bool {
  day >= today and rules.calendar.is_business_day(day)
}

// Whether the rules permit notices on `days` and then an auction on `auction`.
pub spec fn is_permitted(
  rules: Rules,
  sent: [Sending],
  start: Int,
  today: Int,
  days: [Day],
  auction: Int,
) -> Bool {
  days.size == rules.notices.size
    and (every position, day in days {
      is_late_enough(rules, start, days, position, day)
        and (is_latest_sending(sent, rules.notices[position], day, today)
          or is_available(rules, today, day))
    })
    and is_late_enough(rules, start, days, days.size, auction)
    and is_available(rules, today, auction)
}

// Whether the wait after every sending of this notice, up to `today`, has run out on `day`.
pub spec fn is_waited_out(
  rules: Rules,
  sent: [Sending],
  notice: Notice,
  today: Int,
  day: Int,
) -> Bool {
  every one in sent {
    if one.is_of(notice) and one.day <= today {
      rules.calendar.has_run_out(notice.wait, one.day, day)
    }
  }
}

// Whether `step` has the notice's latest sending, and is dated by it if it wasn't too early, or
// else on the first business day that's left.
spec fn is_dated(rules: Rules, sent: [Sending], notice: Notice, today: Int, step: Step) -> Bool {
  has_latest = if step.last_sent is some(day) {
    is_latest_sending(sent, notice, day, today)
  } else {
    every one in sent { not one.is_of(notice) or one.day > today }
  }

  has_latest
    and if step.last_sent is some(day) and day >= step.allowed_from {
      step.is_done() and step.day == day
    } else {
      not step.is_done() and rules.calendar.next_opens_on(max(step.allowed_from, today), step.day)
    }
}

// Whether `step` is dated as it should be, and is followed by a wait that's known to end on `over`.
spec fn is_step(
  rules: Rules,
  sent: [Sending],
  notice: Notice,
  today: Int,
  step: Step,
  over: Int,
) -> Bool {
  is_dated(rules, sent, notice, today, step)
    and rules.calendar.runs_out_on(notice.wait, step.day, over)
    and rules.calendar.knows_wait(notice.wait, step.day, over)
}

// Whether every date in `schedule` is the first that the rules permit, with no guess about a day
// in an unlisted year.
pub spec fn is_known_schedule(
  rules: Rules,
  sent: [Sending],
  start: Int,
  today: Int,
  schedule: Schedule,
) -> Bool {
  schedule.steps.size == rules.notices.size
    and schedule.allowed_from(0) == start
    and (every position, step in schedule.steps {
      is_step(
        rules,
        sent,
        rules.notices[position],
        today,
        step,
        schedule.allowed_from(position + 1),
      )
    })
    and rules.calendar.next_opens_on(max(schedule.auction_allowed_from, today), schedule.auction)
}

fn latest_sending(sent: [Sending], notice: Notice, today: Day) -> Day? {
  claim if result is some(day) { is_latest_sending(sent, notice, day, today) }
  claim if result is none {
    every one in sent { not one.is_of(notice) or one.day > today }
  }

  sent.filter(one => one.is_of(notice) and one.day <= today).map(one => one.day).max()
}

// Dates a process that began on `start`, taking each step that's left as early as it can be taken.
pub fn earliest_schedule(rules: Rules, sent: [Sending], start: Day, today: Day) -> Schedule {
  claim if succeeds {
    is_permitted(rules, sent, start, today, result.steps.map(step => step.day), result.auction)
  }

  // No other choice of dates leads to an earlier auction.
  claim every days: [Day], auction: Int {
    if succeeds and is_permitted(rules, sent, start, today, days, auction) {
      result.auction <= auction
    }
  }

  // A notice is only marked as done if it's on file.
  claim if succeeds {
    every position, step in result.steps {
      if step.is_done() {
        is_latest_sending(sent, rules.notices[position], step.day, today)
      }
    }
  }

  // However late or often a notice was sent, the tenant gets its whole wait before the auction.
  claim if succeeds {
    every notice in rules.notices { is_waited_out(rules, sent, notice, today, result.auction) }
  }

  // It fails exactly when a date would rest on a day that the calendar doesn't know.
  claim if succeeds { is_known_schedule(rules, sent, start, today, result) }
  claim every known: Schedule {
    if is_known_schedule(rules, sent, start, today, known) { succeeds }
  }

  claim if fails :unlisted_year(year) { rules.calendar.lacks_year(year) }

  var steps = List<Step>(), allowed_from = start
  for position, notice in rules.notices {
    spec days_so_far = steps.map(step => step.day)

    invariant steps.size == position
    invariant is_late_enough(rules, start, days_so_far, position, allowed_from)
    invariant every at, step in steps {
      is_late_enough(rules, start, days_so_far, at, step.day)
        and (is_latest_sending(sent, rules.notices[at], step.day, today)
          or is_available(rules, today, step.day))
    }

    invariant every days: [Day], auction: Int, day: Int {
      if is_permitted(rules, sent, start, today, days, auction)
          and is_late_enough(rules, start, days, position, day) {
        allowed_from <= day
      }
    }

    invariant every at in 0..position {
      is_waited_out(rules, sent, rules.notices[at], today, allowed_from)
    }

    invariant start == if steps.size > 0 { steps[0].allowed_from } else { allowed_from }
    invariant every at, step in steps {
      over = if at + 1 < steps.size { steps[at + 1].allowed_from } else { allowed_from }
      is_step(rules, sent, rules.notices[at], today, step, over)
    }

    invariant every known: Schedule {
      if is_known_schedule(rules, sent, start, today, known) {
        known.allowed_from(position) == allowed_from
      }
    }

    proof more_time_is_enough(rules.calendar, notice.wait)
    step = date_notice(rules, latest_sending(sent, notice, today), allowed_from, today)
    allowed_from = rules.calendar.after_wait(notice.wait, step.day)

    // The earlier notices' waits are still over, since this one's ends later.
    prove every at in 0..position {
      is_waited_out(rules, sent, rules.notices[at], today, allowed_from)
    } by {
      more_time_is_enough(rules.calendar, rules.notices[at].wait)
    }

    steps.push(step)
  }

  auction = rules.calendar.first_business_day(max(allowed_from, today))
  prove every notice in rules.notices { is_waited_out(rules, sent, notice, today, auction) } by {
    more_time_is_enough(rules.calendar, notice.wait)
  }

  Schedule { steps, auction_allowed_from: allowed_from, auction }
}

fn date_notice(rules: Rules, last_sent: Day?, allowed_from: Day, today: Day) -> Step {
  claim if fails :unlisted_year(year) { rules.calendar.lacks_year(year) }

  if last_sent is some(day) and day >= allowed_from { return Step { allowed_from, last_sent, day } }
  Step { allowed_from, last_sent, day: rules.calendar.first_business_day(max(allowed_from, today)) }
}

// No date in a known schedule moves, whatever the other years' holidays turn out to be.
pub proof fn known_schedule_stands(
  rules: Rules,
  sent: [Sending],
  start: Int,
  today: Int,
  schedule: Schedule,
) {
  require is_known_schedule(rules, sent, start, today, schedule)

  claim every fuller: Rules {
    if rules.allows(fuller) { is_known_schedule(fuller, sent, start, today, schedule) }
  }

  claim every fuller: Rules {
    if rules.allows(fuller) {
      is_permitted(
        fuller,
        sent,
        start,
        today,
        schedule.steps.map(step => step.day),
        schedule.auction,
      )
    }
  }

  prove every position, step in schedule.steps {
    every fuller: Rules {
      if rules.allows(fuller) {
        is_step(
          fuller,
          sent,
          rules.notices[position],
          today,
          step,
          schedule.allowed_from(position + 1),
        )
      }
    }
  } by {
    known_wait_stands(
      rules.calendar,
      rules.notices[position].wait,
      step.day,
      schedule.allowed_from(position + 1),
    )
  }
}

// No step of a permitted process is before its start.
pub proof fn no_step_is_sooner(
  rules: Rules,
  sent: [Sending],
  start: Int,
  today: Int,
  days: [Day],
  auction: Int,
  position: Int,
) {
  require is_permitted(rules, sent, start, today, days, auction) and 0 <= position <= days.size

  claim start <= if position < days.size { days[position] } else { auction }
  decreases position

  if position > 0 {
    no_step_is_sooner(rules, sent, start, today, days, auction, position - 1)
  }
}

// If a permitted process has every notice on file, a schedule from the same start counts them all.
pub proof fn sent_step_is_done(
  rules: Rules,
  sent: [Sending],
  start: Int,
  today: Int,
  schedule: Schedule,
  days: [Day],
  auction: Int,
  position: Int,
) {
  require is_known_schedule(rules, sent, start, today, schedule)
  require is_permitted(rules, sent, start, today, days, auction) and 0 <= position < days.size
  require every at, day in days { is_latest_sending(sent, rules.notices[at], day, today) }

  claim schedule.steps[position].is_done() and schedule.steps[position].day == days[position]
  decreases position

  if position > 0 {
    sent_step_is_done(rules, sent, start, today, schedule, days, auction, position - 1)
    more_time_is_enough(rules.calendar, rules.notices[position - 1].wait)
  }
}
