// A storage unit, with its present tenant's records.
import ./account { Account }
import ./calendar { Day }
import ./schedule { Sending }

pub data Unit {
  name: Text,
  jurisdiction: Text,
  tenant_since: Day? = none,  // the present tenant's first day, if units.csv gives it
  hold: Text? = none,         // the reason, if the unit is on hold
  account: Account = Account {},
  notices: List<Sending> = [],
}

// The path of the unit's rules within the facility's folder, for messages.
pub fn Unit.rules_file(self) -> Text { "rules/{@jurisdiction}.txt" }

pub spec fn Unit.has_no_former_record(self) -> Bool {
  first = @tenant_since else return true
  (every charge in @account.charges { charge.day >= first })
    and (every paid in @account.payments { paid.day >= first })
    and every sending in @notices { sending.day >= first }
}

// Whether a payment or a notice is dated later than `after`, and no later than `through`.
pub spec fn has_record_between(unit: Unit, after: Int, through: Int) -> Bool {
  (any paid in unit.account.payments { after < paid.day <= through })
    or any sending in unit.notices { after < sending.day <= through }
}

pub fn last_record_between(unit: Unit, after: Day, through: Day) -> Day? {
  claim (result is not none) == has_record_between(unit, after, through)

  claim if result is some(last) { has_record_between(unit, last - 1, last) }

  // Asking again on that day leaves nothing out.
  claim if result is some(last) {
    after < last <= through and not has_record_between(unit, last, through)
  }

  days = unit.account.payments.map(paid => paid.day) + unit.notices.map(sending => sending.day)
  days.filter(day => after < day <= through).max()
}
