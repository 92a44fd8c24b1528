// Helpers that several modules' tests share.
import time
import ./account { Account, Entry }
import ./calendar { Day }
import ./money { Money }
import ./rules { NoticeName }
import ./schedule { Sending }
import ./unit { Unit }

pub fn on(date: Str) -> Day {
  (time.Date.parse(date) else panic("not a date")).day_number()
}

// Returns rules with two notices, weekends off and a holiday on Monday, January 18, 2027.
pub fn sample_rules(partial_payment: Str = "continues") -> rules.Rules {
  rules.parse("""
    minimum owed: 100.00
    overdue for: 10 days
    partial payment: {partial_payment}
    notice 1: Late notice, wait 7 days
    notice 2: Lien notice, wait 5 business days
    closed weekdays: saturday, sunday
    holidays 2027: 01-18
    """)
}

pub fn entry(date: Str, amount: Money) -> Entry { Entry { day: on(date), amount } }

pub fn sending(date: Str, name: Str) -> Sending {
  Sending { name: NoticeName(name), day: on(date) }
}

// Under `sample_rules`, this unit has had both notices, and its waits are over on January 28, 2027.
pub fn notified_unit(payments: List<Entry> = []) -> Unit {
  Unit {
    name: "A-1",
    jurisdiction: "north",
    account: Account { charges: [entry("2027-01-01", 150), entry("2027-02-01", 150)], payments },
    notices: [sending("2027-01-12", "Late notice"), sending("2027-01-20", "LIEN NOTICE")],
  }
}
