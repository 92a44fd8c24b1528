// Where a unit stands on a given day.
import ./calendar { CalendarGap, Day }
import ./eligibility {
  Start, can_find_start, eligibility_on, has_minimum_balance, has_started, may_start, owes_enough,
  will_start,
}
import ./rules { Rules }
import ./schedule {
  Schedule, Sending, earliest_schedule, is_known_schedule, is_permitted, is_waited_out,
  known_schedule_stands,
}
import ./unit { Unit }

pub type Standing = below_minimum | too_recent(Start) | scheduled(Start, Schedule)

// A notice was sent in this process that the rules give no wait for.
pub data UnknownNotice { sending: Sending }

// Whether `standing` is the unit's, with the right dates and a true reason.
pub spec fn is_standing(unit: Unit, rules: Rules, today: Int, standing: Standing) -> Bool {
  match standing {
    :below_minimum => not has_minimum_balance(unit.account, rules, today)
    :too_recent(start) => will_start(unit.account, rules, today, start)
    :scheduled(start, schedule) => has_started(unit.account, rules, today, start)
      and is_known_schedule(rules, unit.notices, start.day, today, schedule)
  }
}

// Whether the rules name every notice that was sent from `first` through `last`.
pub spec fn names_every_notice(unit: Unit, rules: Rules, first: Int, last: Int) -> Bool {
  every sending in unit.notices {
    if first <= sending.day <= last {
      any notice in rules.notices { sending.is_of(notice) }
    }
  }
}

// Whether the rules cover the unit's case: they know each day that its dates rest on, and name each
// notice of its present process.
pub spec fn is_covered(unit: Unit, rules: Rules, today: Int) -> Bool {
  can_find_start(unit.account, rules, today) and every start: Start {
    if has_started(unit.account, rules, today, start) {
      names_every_notice(unit, rules, start.day, today) and any schedule: Schedule {
        is_known_schedule(rules, unit.notices, start.day, today, schedule)
      }
    }
  }
}

// Fails, with an UnknownNotice or a CalendarGap, if the rules don't cover the case.
pub fn assess(unit: Unit, rules: Rules, today: Day) -> Standing {
  claim if succeeds { is_standing(unit, rules, today, result) }

  // No date is a guess: it's the same whatever the holidays of the unlisted years turn out to be.
  claim every fuller: Rules {
    if succeeds and rules.allows(fuller) { is_standing(unit, fuller, today, result) }
  }

  // A unit gets no dates if a notice of its present process has no rule.
  claim if succeeds and result is :scheduled(start, _) {
    names_every_notice(unit, rules, start.day, today)
  }

  // A unit whose rules cover its case isn't stopped, and what a stop names is really missing.
  claim if is_covered(unit, rules, today) { succeeds }
  claim if fails CalendarGap(:unlisted_year(year)) { rules.calendar.lacks_year(year) }
  claim if fails UnknownNotice(unknown) {
    unit.notices.has(unknown.sending)
      and every notice in rules.notices { not unknown.sending.is_of(notice) }
  }

  // A unit is on the schedule exactly when enough is overdue, and any restarted wait is over.
  claim if succeeds {
    (result is :scheduled(_, _))
      == (owes_enough(unit.account, rules, today)
        and (rules.partial_payment != :restarts_everything
          or may_start(unit.account, rules, today, today)))
  }

  // An auction is only offered at the end of a process that the rules permit.
  claim if succeeds and result is :scheduled(start, schedule) {
    may_start(unit.account, rules, start.day, today)
      and is_permitted(
        rules,
        unit.notices,
        start.day,
        today,
        schedule.steps.map(step => step.day),
        schedule.auction,
      )
  }

  // No process that the rules permit, whenever it starts, ends in an earlier auction.
  claim every other_start: Int, days: [Day], auction: Int {
    if succeeds
        and result is :scheduled(_, schedule)
        and may_start(unit.account, rules, other_start, today)
        and is_permitted(rules, unit.notices, other_start, today, days, auction) {
      schedule.auction <= auction
    }
  }

  // Nobody is on the schedule while their balance is under the minimum.
  claim if succeeds and result is :scheduled(_, _) {
    has_minimum_balance(unit.account, rules, today)
  }

  // The tenant gets the whole wait after every notice that they were sent.
  claim if succeeds and result is :scheduled(_, schedule) {
    every notice in rules.notices {
      is_waited_out(rules, unit.notices, notice, today, schedule.auction)
    }
  }

  // Where a payment restarts the process, no notice counts unless it was sent after the payment.
  claim if succeeds and result is :scheduled(_, schedule) and rules.partial_payment != :continues {
    every paid in unit.account.payments {
      every step in schedule.steps { paid.day > today or paid.day < step.day }
    }
  }

  start = match eligibility_on(unit.account, rules, today) {
    :below_minimum => return :below_minimum
    :too_recent(later) => return :too_recent(later)
    :qualifies(since) => since
  }

  // No process may start sooner. Without this step, the proof about earlier auctions is slow.
  prove every other: Int {
    if may_start(unit.account, rules, other, today) { start.day <= other }
  }

  for sending in unit.notices {
    if start.day <= sending.day <= today
        and not rules.notices.any(notice => sending.is_of(notice)) {
      fail UnknownNotice { sending }
    }
  }

  schedule = earliest_schedule(rules, unit.notices, start.day, today)
  proof known_schedule_stands(rules, unit.notices, start.day, today, schedule)
  :scheduled(start, schedule)
}

// A hold pauses no wait and cancels no notice.
pub proof fn hold_changes_no_standing(unit: Unit, hold: Text?, rules: Rules, today: Day) {
  claim if assess(unit, rules, today) returns standing {
    assess(Unit { ..unit, hold }, rules, today) returns other and other == standing
  }
}
