// Whether a tenant owes enough, and has for long enough, and when the present process began.
// It's worked out afresh from the whole account each time, so no payment can be left behind.
import ./account { Account, cents_through }
import ./calendar { Day, days_after, known_wait_stands, last_day, more_time_is_enough }
import ./rules { Rules }

pub data Start {
  day: Day,                   // The first notice counts if it's sent on or after this day.
  owed_since: Day,            // The minimum had been unpaid since this due date.
  restarted_on: Day? = none,  // the day of the payment that put the start off, if one did
}

pub type Eligibility =
  | below_minimum
  | too_recent(Start)  // It will start then, unless more is paid.
  | qualifies(Start)

// Adds up the charges that are overdue for long enough, whether or not they've been paid.
spec fn aged_cents(account: Account, rules: Rules, day: Int) -> Int {
  account.charges.sum(charge => {
    if rules.calendar.has_run_out(rules.overdue, charge.day, day) { charge.amount.units } else { 0 }
  })
}

pub spec fn owes_enough(account: Account, rules: Rules, day: Int) -> Bool {
  aged_cents(account, rules, day) - cents_through(account.payments, day) >= rules.minimum.units
}

// Whether a payment on `paid` leaves standing a process that starts on `start`.
pub spec fn survives_payment(rules: Rules, paid: Int, start: Int) -> Bool {
  match rules.partial_payment {
    :continues => true
    :restarts_notices => paid < start
    :restarts_everything => rules.calendar.has_run_out(rules.overdue, paid, start)
  }
}

// Whether a process that starts on `start` is still good on `today`.
pub spec fn may_start(account: Account, rules: Rules, start: Int, today: Int) -> Bool {
  (every day in start..=today { owes_enough(account, rules, day) })
    and every paid in account.payments {
      paid.day > today or survives_payment(rules, paid.day, start)
    }
}

// Whether the tenant would qualify on `day`, if nothing were paid after `today`.
pub spec fn would_qualify(account: Account, rules: Rules, today: Int, day: Int) -> Bool {
  aged_cents(account, rules, day) - cents_through(account.payments, today) >= rules.minimum.units
    and (rules.partial_payment != :restarts_everything or every paid in account.payments {
      paid.day > today or survives_payment(rules, paid.day, day)
    })
}

pub spec fn has_minimum_balance(account: Account, rules: Rules, day: Int) -> Bool {
  cents_through(account.charges, day) - cents_through(account.payments, day) >= rules.minimum.units
}

// Whether the reason that `start` gives is true, and leads to its day.
pub spec fn is_explained(account: Account, rules: Rules, today: Int, start: Start) -> Bool {
  if start.restarted_on is some(last) {
    return account.is_last_payment_day(last, today)
      and survives_payment(rules, last, start.day)
      and not survives_payment(rules, last, start.day - 1)
  }

  account.is_owed_since(rules.minimum, start.owed_since, min(start.day - 1, today))
    and rules.calendar.runs_out_on(rules.overdue, start.owed_since, start.day)
    and every day in start.owed_since..=today { has_minimum_balance(account, rules, day) }
}

// Whether the tenant owes enough but doesn't qualify yet, and first will on `start`'s day.
pub spec fn will_start(account: Account, rules: Rules, today: Int, start: Start) -> Bool {
  has_minimum_balance(account, rules, today)
    and start.day > today
    and would_qualify(account, rules, today, start.day)
    and (every day in today..start.day { not would_qualify(account, rules, today, day) })
    and is_explained(account, rules, today, start)
}

// Whether the tenant qualifies, in a process that may start on `start`'s day and no earlier.
pub spec fn has_started(account: Account, rules: Rules, today: Int, start: Start) -> Bool {
  would_qualify(account, rules, today, today)
    and may_start(account, rules, start.day, today)
    and not may_start(account, rules, start.day - 1, today)
    and is_explained(account, rules, today, start)
}

// Whether the answer on `today` rests on an overdue wait that's counted from `from`.
spec fn needs_wait_from(account: Account, rules: Rules, today: Int, from: Int) -> Bool {
  match rules.partial_payment {
    // It's needed for the debt as it stood on any day since just before the process began.
    :continues => any day: Day {
      day <= today
        and account.is_owed_since(rules.minimum, from, day)
        and every later in day + 1..=today { owes_enough(account, rules, later) }
    }
    :restarts_notices => account.is_owed_since(rules.minimum, from, today)
    :restarts_everything => any due: Day {
      account.is_owed_since(rules.minimum, due, today)
        and (from == due or (from > due and account.is_last_payment_day(from, today)))
        and every paid in account.payments { not (from < paid.day <= today) }
    }
  }
}

// Whether the calendar says enough to tell if the tenant qualifies, and from when.
pub spec fn can_find_start(account: Account, rules: Rules, today: Int) -> Bool {
  today < last_day and every from: Day {
    if needs_wait_from(account, rules, today, from) {
      rules.calendar.can_count(rules.overdue, from)
    }
  }
}

// Only entries that are dated `today` or earlier are looked at.
pub fn eligibility_on(account: Account, rules: Rules, today: Day) -> Eligibility {
  // A tenant qualifies exactly when the rules say so.
  claim if succeeds {
    (result is :qualifies(_))
      == (owes_enough(account, rules, today)
        and (rules.partial_payment != :restarts_everything
          or may_start(account, rules, today, today)))
  }

  // A tenant owes too little exactly when their balance is under the minimum.
  claim if succeeds {
    (result is :below_minimum) == not has_minimum_balance(account, rules, today)
  }

  // The process starts no earlier than it may, and no later, and the reason that's given is true.
  claim if succeeds and result is :too_recent(start) { will_start(account, rules, today, start) }
  claim if succeeds and result is :qualifies(start) { has_started(account, rules, today, start) }

  // They're still right whatever the holidays of the unlisted years turn out to be.
  claim every fuller: Rules {
    if succeeds and rules.allows(fuller) and result is :too_recent(start) {
      will_start(account, fuller, today, start)
    }
  }

  claim every fuller: Rules {
    if succeeds and rules.allows(fuller) and result is :qualifies(start) {
      has_started(account, fuller, today, start)
    }
  }

  claim if can_find_start(account, rules, today) { succeeds }
  claim if fails :unlisted_year(year) { rules.calendar.lacks_year(year) }

  owed_since = account.day_reaching(rules.minimum, today) else return :below_minimum
  last_paid = account.last_payment_day(today)

  // The wait from the due date isn't counted here, since it may be in a year that isn't listed.
  if rules.partial_payment == :restarts_everything
      and last_paid is some(paid)
      and paid > owed_since {
    start = Start {
      day: rules.calendar.after_wait(rules.overdue, paid),
      owed_since,
      restarted_on: paid,
    }

    proof known_wait_stands(rules.calendar, rules.overdue, paid, start.day)
    prove every fuller: Rules {
      if rules.allows(fuller) {
        if start.day > today {
          will_start(account, fuller, today, start)
        } else {
          has_started(account, fuller, today, start)
        }
      }
    } by {
      restart_holds(account, fuller, today, start, paid)
    }

    return if start.day > today { :too_recent(start) } else { :qualifies(start) }
  }

  by_age = start_by_age(account, rules, owed_since, today)
  if by_age.day > today {
    prove every fuller: Rules {
      if rules.allows(fuller) { will_start(account, fuller, today, by_age) }
    } by {
      more_time_is_enough(fuller.calendar, fuller.overdue)
    }

    return :too_recent(by_age)
  }

  if rules.partial_payment == :continues {
    return :qualifies(unbroken_start(account, rules, by_age, today))
  }

  if rules.partial_payment == :restarts_notices and last_paid is some(paid) and paid >= by_age.day {
    return :qualifies(Start { ..by_age, day: days_after(paid, 1), restarted_on: paid })
  }

  prove every fuller: Rules {
    if rules.allows(fuller) { has_started(account, fuller, today, by_age) }
  } by {
    more_time_is_enough(fuller.calendar, fuller.overdue)
    prove not owes_enough(account, fuller, by_age.day - 1)
  }

  :qualifies(by_age)
}

// Finds when the debt that's left on `today` became, or will become, old enough.
fn start_by_age(account: Account, rules: Rules, owed_since: Day, today: Day) -> Start {
  proved require account.is_owed_since(rules.minimum, owed_since, today)
  claim if succeeds {
    rules.calendar.runs_out_on(rules.overdue, owed_since, result.day)
  }

  claim if succeeds {
    every day in result.day..=today { owes_enough(account, rules, day) }
  }

  // Earlier, it could only have been enough because less had been paid.
  claim if succeeds {
    every day: Int {
      if day < result.day
          and cents_through(account.payments, day) >= cents_through(account.payments, today) {
        not owes_enough(account, rules, day)
      }
    }
  }

  claim succeeds == rules.calendar.can_count(rules.overdue, owed_since)
  claim if fails :unlisted_year(year) { rules.calendar.lacks_year(year) }
  claim every fuller: Rules {
    if succeeds and rules.allows(fuller) {
      fuller.calendar.runs_out_on(fuller.overdue, owed_since, result.day)
        and every day in result.day..=today { owes_enough(account, fuller, day) }
    }
  }

  proof more_time_is_enough(rules.calendar, rules.overdue)
  first = rules.calendar.after_wait(rules.overdue, owed_since)
  proof known_wait_stands(rules.calendar, rules.overdue, owed_since, first)
  prove every fuller: Rules {
    if rules.allows(fuller) {
      every day in first..=today { owes_enough(account, fuller, day) }
    }
  } by {
    more_time_is_enough(fuller.calendar, fuller.overdue)
  }

  Start { day: first, owed_since }
}

// Goes back past each payment that left the tenant still qualifying. It ends at the debt as it
// stood on the day before the process began, even if a later charge's wait ran out on the same day.
fn unbroken_start(account: Account, rules: Rules, latest: Start, today: Day) -> Start {
  proved require every day in latest.day..=today { owes_enough(account, rules, day) }
  proved require latest.day <= today and latest.restarted_on is none
  proved require account.is_owed_since(rules.minimum, latest.owed_since, today)
  proved require rules.calendar.runs_out_on(rules.overdue, latest.owed_since, latest.day)
  proved require rules.partial_payment == :continues
  proved require every fuller: Rules {
    if rules.allows(fuller) { has_lasted(account, fuller, today, latest) }
  }

  claim if can_find_start(account, rules, today) { succeeds }
  claim if fails :unlisted_year(year) { rules.calendar.lacks_year(year) }
  claim every fuller: Rules {
    if succeeds and rules.allows(fuller) { has_started(account, fuller, today, result) }
  }

  claim if succeeds { is_explained(account, rules, today, result) }
  claim if succeeds {
    result.day <= latest.day and not owes_enough(account, rules, result.day - 1)
  }

  claim if succeeds {
    every day in result.day..=today { owes_enough(account, rules, day) }
  }

  proof more_time_is_enough(rules.calendar, rules.overdue)
  var start = latest
  while account.day_reaching(rules.minimum, start.day - 1) is some(earlier)
      and earlier < start.owed_since {
    invariant rules.calendar.runs_out_on(rules.overdue, start.owed_since, start.day)
    invariant start.restarted_on is none
    invariant cents_through(account.charges, start.owed_since)
      >= cents_through(account.payments, start.day - 1) + rules.minimum.units
    invariant every day in start.owed_since..=today { has_minimum_balance(account, rules, day) }

    invariant every fuller: Rules {
      if rules.allows(fuller) { has_lasted(account, fuller, today, start) }
    }

    // The day before the start is the one that calls for this wait.
    eve = Day(start.day - 1)
    prove eve <= today and account.is_owed_since(rules.minimum, earlier, eve)

    // The tenant has owed enough ever since.
    prove every later in eve + 1..=today { owes_enough(account, rules, later) }
    prove needs_wait_from(account, rules, today, earlier)
    start = start_by_age(account, rules, earlier, eve)
  }

  prove cents_through(account.charges, start.owed_since - 1)
    < cents_through(account.payments, start.day - 1) + rules.minimum.units
  prove every fuller: Rules {
    if rules.allows(fuller) { has_started(account, fuller, today, start) }
  } by {
    more_time_is_enough(fuller.calendar, fuller.overdue)
    prove not owes_enough(account, fuller, start.day - 1)
  }

  start
}

// Whether the debt became old enough on `start`'s day, and enough has been overdue ever since.
spec fn has_lasted(account: Account, rules: Rules, today: Int, start: Start) -> Bool {
  rules.calendar.runs_out_on(rules.overdue, start.owed_since, start.day)
    and every day in start.day..=today { owes_enough(account, rules, day) }
}

// Once a payment has restarted everything, the wait from it decides the tenant's standing.
proof fn restart_holds(account: Account, rules: Rules, today: Int, start: Start, paid: Day) {
  require rules.partial_payment == :restarts_everything and start.restarted_on == paid
  require account.is_owed_since(rules.minimum, start.owed_since, today)
  require account.is_last_payment_day(paid, today) and paid > start.owed_since
  require rules.calendar.runs_out_on(rules.overdue, paid, start.day)

  claim if start.day > today {
    will_start(account, rules, today, start)
  } else {
    has_started(account, rules, today, start)
  }

  more_time_is_enough(rules.calendar, rules.overdue)
}

// If nothing is paid after `today`, the start that's found then is still the earliest on `later`.
pub proof fn start_holds(account: Account, rules: Rules, today: Int, start: Start, later: Int) {
  require will_start(account, rules, today, start) or has_started(account, rules, today, start)
  require later >= today, every paid in account.payments { paid.day <= today }

  claim may_start(account, rules, start.day, later)
  claim every other: Int {
    if other <= later and may_start(account, rules, other, later) { other >= start.day }
  }

  more_time_is_enough(rules.calendar, rules.overdue)
  spec first = max(start.day, today)
  prove every day in today..=later {
    cents_through(account.payments, day) == cents_through(account.payments, today)
  }

  prove every day in first..=later { owes_enough(account, rules, day) } by {
    if will_start(account, rules, today, start) {
      prove aged_cents(account, rules, day) >= aged_cents(account, rules, start.day)
    }
  }
}
