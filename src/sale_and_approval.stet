// Proves that what `plan` says of a unit is what `approve` decides, on the same day or later.
// Nothing here runs.
import ./approval { decide, finished_process_is_approved }
import ./calendar { Day, last_day }
import ./eligibility { start_holds }
import ./rules { Rules }
import ./sale { follows, leads_to_sale, plan }
import ./schedule { is_latest_sending }
import ./unit { Unit, has_record_between }

pub proof fn ready_means_approved(unit: Unit, rules: Rules, today: Day, auction: Day) {
  claim if plan(unit, rules, today, auction) returns found {
    (found is :ready)
      == (decide(unit, rules, today, auction) returns decision and decision.refusal is none)
  }

  claim if decide(unit, rules, today, auction) returns decision and decision.refusal is none {
    plan(unit, rules, today, auction) returns found and found is :ready
  }
}

// Whether `later` is `unit` with nothing more paid, and any more notices sent on business days from
// `today` on.
pub spec fn is_sequel(unit: Unit, rules: Rules, today: Int, later: Unit) -> Bool {
  later.account == unit.account
    and (every sending in unit.notices { later.notices.has(sending) })
    and every sending in later.notices {
      unit.notices.has(sending)
        or (sending.day >= today and rules.calendar.is_business_day(sending.day))
    }
}

// If the sale is ever approved, the unit wasn't given a later earliest date, and no notice went out
// after its last day.
pub proof fn approval_was_in_time(
  unit: Unit,
  rules: Rules,
  today: Day,
  auction: Day,
  later: Unit,
  asked_on: Day,
) {
  require is_sequel(unit, rules, today, later) and asked_on >= today

  claim if plan(unit, rules, today, auction) returns found
      and decide(later, rules, asked_on, auction) returns decision
      and decision.refusal is none {
    found is not :not_that_day(:before_earliest(_))
      and if found is :needs_notices(deadlines) {
        every at, last in deadlines.last_days {
          notice = rules.notices[rules.notices.size - deadlines.last_days.size + at]
          every sending in later.notices { not sending.is_of(notice) or sending.day <= last }
        }
      }
  }

  if decide(later, rules, asked_on, auction) returns decision
      and decision.refusal is none
      and decision.standing is :scheduled(start, schedule)
      and not has_record_between(unit, today, last_day) {
    spec days = schedule.steps.map(step => step.day)
    start_holds(unit.account, rules, asked_on, start, auction)
    prove every position, day in days {
      is_latest_sending(later.notices, rules.notices[position], day, asked_on)
    }

    prove leads_to_sale(unit, rules, today, start.day, days, auction)
  }
}

// Whether `later` is `unit` with nothing more paid, and with the last notices sent on `last_days`,
// all by `asked_on`. The notices before those weren't sent again.
pub spec fn has_sent_on(
  unit: Unit,
  rules: Rules,
  today: Int,
  last_days: [Day],
  later: Unit,
  asked_on: Int,
) -> Bool {
  sent_count = rules.notices.size - last_days.size
  is_sequel(unit, rules, today, later)
    and sent_count >= 0
    and not has_record_between(later, asked_on, last_day)
    and every position, notice in rules.notices {
      if position < sent_count {
        every sending in later.notices { not sending.is_of(notice) or unit.notices.has(sending) }
      } else {
        is_latest_sending(later.notices, notice, last_days[position - sent_count], asked_on)
      }
    }
}

// If each notice that's left goes out on its last day, and no other does, the sale isn't refused,
// unless the unit has been put on hold since.
pub proof fn last_days_are_approved(
  unit: Unit,
  rules: Rules,
  today: Day,
  auction: Day,
  last_days: [Day],
  later: Unit,
  asked_on: Day,
) {
  require plan(unit, rules, today, auction) returns found
    and found is :needs_notices(deadlines)
    and deadlines.last_days == last_days
  require has_sent_on(unit, rules, today, last_days, later, asked_on)
    and today <= asked_on <= auction
  require later.hold is none

  claim if decide(later, rules, asked_on, auction) returns decision { decision.refusal is none }

  prove every first: Int, days: [Day] {
    if leads_to_sale(unit, rules, today, first, days, auction)
        and follows(unit, rules, today, last_days, days)
        and decide(later, rules, asked_on, auction) returns decision {
      decision.refusal is none
    }
  } by {
    prove every position, day in days {
      is_latest_sending(later.notices, rules.notices[position], day, asked_on)
    }

    finished_process_is_approved(later, rules, asked_on, first, days, auction)
  }
}
