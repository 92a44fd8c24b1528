// What a tenant has been charged and has paid.
import ./calendar { Day, first_day }
import ./money { Money }

// A charge's day is the day that it's due.
pub data Entry { day: Day, amount: Money } where amount > 0

// The entries may be in any order.
pub data Account { charges: List<Entry> = [], payments: List<Entry> = [] }

pub spec fn cents_through(entries: [Entry], day: Int) -> Int {
  entries.sum(entry => if entry.day <= day { entry.amount.units } else { 0 })
}

pub fn total_through(entries: [Entry], day: Int) -> Money {
  claim result.units == cents_through(entries, day)
  claim result >= 0

  Money.units(entries.sum(entry => if entry.day <= day { entry.amount.units } else { 0 }))
}

// It's negative if the tenant has paid ahead.
pub fn Account.balance(self, today: Day) -> Money {
  claim result.units == cents_through(@charges, today) - cents_through(@payments, today)

  total_through(@charges, today) - total_through(@payments, today)
}

pub spec fn Account.is_last_payment_day(self, last: Int, today: Int) -> Bool {
  last <= today
    and (any paid in @payments { paid.day == last })
    and every paid in @payments { not (last < paid.day <= today) }
}

pub fn Account.last_payment_day(self, today: Day) -> Day? {
  claim if result is some(last) { @is_last_payment_day(last, today) }
  claim every paid in @payments {
    paid.day > today or (result is some(last) and paid.day <= last)
  }

  @payments.filter(paid => paid.day <= today).map(paid => paid.day).max()
}

// Whether `due` is the due date of the charge that takes what's still unpaid on `today` up to
// `minimum`, with payments going to the oldest charges first.
pub spec fn Account.is_owed_since(self, minimum: Money, due: Int, today: Int) -> Bool {
  needed = cents_through(@payments, today) + minimum.units
  due <= today and cents_through(@charges, due - 1) < needed <= cents_through(@charges, due)
}

// Returns the day that `minimum` has been owed since, or none if less than that is owed.
pub fn Account.day_reaching(self, minimum: Money, today: Day) -> Day? {
  require minimum > 0
  spec needed = cents_through(@payments, today) + minimum.units
  claim (result is none) == (cents_through(@charges, today) < needed)
  claim if result is some(due) { @is_owed_since(minimum, due, today) }

  paid = total_through(@payments, today)
  if total_through(@charges, today) - paid < minimum { return none }

  // Bisecting the days spares sorting the charges.
  var too_early = first_day - 1, enough: Int = today
  while enough - too_early > 1 {
    // The day that's sought is after `too_early`, and no later than `enough`.
    invariant cents_through(@charges, too_early) < needed <= cents_through(@charges, enough)

    middle = too_early + (enough - too_early) / 2
    if total_through(@charges, middle) - paid < minimum {
      too_early = middle
    } else {
      enough = middle
    }
  }

  Day(enough)
}
