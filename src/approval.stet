// Decides whether an auction may be held on a date that the manager proposes.
import ./calendar { CalendarGap, Day, last_day, more_time_is_enough }
import ./eligibility { may_start, owes_enough, start_holds }
import ./rules { Rules }
import ./schedule {
  is_latest_sending, is_permitted, is_waited_out, known_schedule_stands, sent_step_is_done,
}
import ./standing { Standing, UnknownNotice, assess, is_covered, is_standing, names_every_notice }
import ./unit { Unit, has_record_between, last_record_between }

pub type Refusal =
  | on_hold
  | not_on_schedule
  | notice_not_sent(Text)
  | before_earliest(Day)
  | closed_day
  // A payment or notice is dated after today, and no later than the auction. The standing leaves
  // it out, and it might cancel the auction or put it off. This is the day of the last one.
  | record_up_to_auction(Day)
  // One is dated after the auction, and may have the wrong date. This is the day of the last one.
  | record_after_auction(Day)

// The auction is approved if `refusal` is none.
pub data Decision { standing: Standing, refusal: Refusal? }

pub fn decide(unit: Unit, rules: Rules, today: Day, auction: Day) -> Decision {
  // Without this, the next claim would let it refuse everything.
  claim if succeeds { is_standing(unit, rules, today, result.standing) }

  // An auction is approved exactly when it ends a permitted process whose notices have all gone
  // out, no payment or notice is dated after today, and the unit isn't on hold.
  claim if succeeds {
    (result.refusal is none)
      == (result.standing is :scheduled(start, schedule)
        and may_start(unit.account, rules, start.day, today)
        and (every step in schedule.steps { step.is_done() })
        and is_permitted(
          rules,
          unit.notices,
          start.day,
          today,
          schedule.steps.map(step => step.day),
          auction,
        )
        and not has_record_between(unit, today, last_day)
        and unit.hold is none)
  }

  // Nobody's goods are sold while their unit is on hold. The next claim implies this, but it's
  // about the order of the reasons, and this has to hold even if that order changes.
  claim if succeeds and result.refusal is none { unit.hold is none }

  // A hold comes before every other reason, and the unit is stopped only if its schedule is.
  claim if succeeds {
    (result.refusal is some(:on_hold)) == (unit.hold is not none)
  }

  claim if unit.hold is not none { succeeds == (assess(unit, rules, today) returns _) }

  // Nobody's goods are sold without every notice, or during the wait after any that's on file.
  claim if succeeds and result.refusal is none {
    every notice in rules.notices {
      (any sending in unit.notices { sending.is_of(notice) and sending.day <= today })
        and is_waited_out(rules, unit.notices, notice, auction, auction)
    }
  }

  // Nobody's goods are sold if the payments on file leave too little overdue on the day.
  claim if succeeds and result.refusal is none { owes_enough(unit.account, rules, auction) }

  // Nobody's goods are sold while a payment or a notice is left uncounted, whatever its date.
  claim if succeeds and result.refusal is none {
    (every paid in unit.account.payments { paid.day <= today })
      and every sending in unit.notices { sending.day <= today }
  }

  // An approval stands whatever the holidays of the unlisted years turn out to be.
  claim every fuller: Rules {
    if succeeds and result.refusal is none and rules.allows(fuller) {
      result.standing is :scheduled(start, schedule)
        and may_start(unit.account, fuller, start.day, today)
        and is_permitted(
          fuller,
          unit.notices,
          start.day,
          today,
          schedule.steps.map(step => step.day),
          auction,
        )
        and owes_enough(unit.account, fuller, auction)
    }
  }

  // Nobody's goods are sold after a notice, in this process, whose wait isn't known.
  claim if succeeds and result.refusal is none {
    result.standing is :scheduled(start, _) and names_every_notice(unit, rules, start.day, auction)
  }

  // There's an answer whenever the rules cover the unit's case and the day of the auction.
  claim if is_covered(unit, rules, today) and rules.calendar.knows(auction) { succeeds }

  // What a stop names is really missing.
  claim if fails CalendarGap(:unlisted_year(year)) { rules.calendar.lacks_year(year) }
  claim if fails UnknownNotice(unknown) {
    unit.notices.has(unknown.sending)
      and every notice in rules.notices { not unknown.sending.is_of(notice) }
  }

  standing = assess(unit, rules, today)
  refusal = refusal_of(unit, rules, standing, today, auction)
  if refusal is none and standing is :scheduled(start, schedule) {
    proof known_schedule_stands(rules, unit.notices, start.day, today, schedule)
    spec days = schedule.steps.map(step => step.day)

    // A later auction is permitted too, since its day is known and the last wait stays over.
    prove every fuller: Rules {
      if rules.allows(fuller) {
        is_permitted(fuller, unit.notices, start.day, today, days, auction)
      }
    } by {
      // A wait that's over on one day is over on every later one.
      more_time_is_enough(fuller.calendar, fuller.notices[fuller.notices.size - 1].wait)
    }

    // Nothing is paid before the auction, and what's overdue stays so.
    prove every fuller: Rules {
      if rules.allows(fuller) { owes_enough(unit.account, fuller, auction) }
    } by {
      prove owes_enough(unit.account, fuller, today)
      more_time_is_enough(fuller.calendar, fuller.overdue)
    }
  }

  Decision { refusal, standing }
}

fn refusal_of(unit: Unit, rules: Rules, standing: Standing, today: Day, auction: Day) -> Refusal? {
  if unit.hold is not none { return :on_hold }

  :scheduled(_, schedule) = standing else return :not_on_schedule
  if schedule.steps.find_where(step => not step.is_done()) is some(position) {
    return :notice_not_sent(rules.notices[position].name.written)
  }

  if auction < schedule.auction { return :before_earliest(schedule.auction) }
  if not rules.calendar.is_open(auction) { return :closed_day }
  if last_record_between(unit, today, auction) is some(day) { return :record_up_to_auction(day) }
  :record_after_auction(try last_record_between(unit, auction, last_day))
}

// Without a hold, a permitted process whose notices are all on file isn't refused, whenever it
// started.
pub proof fn finished_process_is_approved(
  unit: Unit,
  rules: Rules,
  today: Day,
  first: Int,
  days: [Day],
  auction: Day,
) {
  require may_start(unit.account, rules, first, auction)
  require is_permitted(rules, unit.notices, first, today, days, auction)
  require every position, day in days {
    is_latest_sending(unit.notices, rules.notices[position], day, today)
  }

  require not has_record_between(unit, today, last_day) and unit.hold is none

  claim if decide(unit, rules, today, auction) returns decision { decision.refusal is none }

  if decide(unit, rules, today, auction) returns decision {
    prove first <= days[0] <= today
    if decision.standing is :scheduled(start, schedule) {
      start_holds(unit.account, rules, today, start, today)
      prove is_permitted(rules, unit.notices, start.day, today, days, auction)
      prove every position, step in schedule.steps {
        step.is_done() and step.day == days[position]
      } by {
        sent_step_is_done(rules, unit.notices, start.day, today, schedule, days, auction, position)
      }
    }
  }
}
