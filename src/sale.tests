import ./helpers { entry, notified_unit, on, sample_rules, sending }

fn plan_on(unit: Unit, today: Str, auction: Str, policy: Str = "continues") -> Plan {
  plan(unit, sample_rules(policy), on(today), on(auction))
}

fn needs(first_day: Str, last_days: [Str]) -> Plan {
  :needs_notices(Deadlines { first_day: on(first_day), last_days: last_days.map(day => on(day)) })
}

// It qualifies on January 12, 2027.
fn unnotified_unit() -> Unit { Unit { ..notified_unit(), notices: [] } }

test "a unit with every notice is ready for any business day from its earliest" {
  expect plan_on(notified_unit(), "2027-01-21", each("2027-01-28", "2027-06-01")) == :ready
  expect plan_on(notified_unit(), "2027-01-21", "2027-01-30") == :not_that_day(:closed_day)
  expect plan_on(notified_unit(), "2027-01-21", each("2027-01-27", "2027-01-23", "2026-01-02"))
    == :not_that_day(:before_earliest(on("2027-01-28")))
}

test "only the notices that are left get last days" {
  var unit = unnotified_unit()
  expect plan_on(unit, "2027-01-16", "2027-02-10")
    == needs("2027-01-19", ["2027-01-25", "2027-02-02"])

  // The second is too early to count.
  unit.notices = [sending("2027-01-12", "Late notice"), sending("2027-01-13", "Lien notice")]
  expect plan_on(unit, "2027-01-16", "2027-02-10") == needs("2027-01-20", ["2027-02-02"])
}

test "a unit that doesn't qualify yet is planned from the day on which it will" {
  unit = Unit { ..notified_unit(), notices: [sending("2027-01-04", "Late notice")] }
  expect plan_on(unit, "2027-01-05", "2027-01-28")
    == needs("2027-01-12", ["2027-01-12", "2027-01-20"])
  expect plan_on(unit, "2027-01-05", "2027-01-27")
    == :not_that_day(:before_earliest(on("2027-01-28")))
}

test "a payment that restarts the process brings every notice back" {
  unit = notified_unit([entry("2027-01-21", 10)])
  last_days = ["2027-02-11", "2027-02-19"]
  expect plan_on(unit, "2027-01-21", "2027-03-01") == :ready
  expect plan_on(unit, "2027-01-21", "2027-03-01", "restarts notices")
    == needs("2027-01-22", last_days)
  expect plan_on(unit, "2027-01-21", "2027-03-01", "restarts everything")
    == needs("2027-02-01", last_days)
}

test "a later record is the first reason, unless the unit owes too little" {
  unit = notified_unit([entry("2027-12-28", 10), entry("2027-01-22", 60)])
  expect plan_on(unit, each("2027-01-05", "2027-01-21"), each("2027-01-23", "2028-01-04"))
    == :not_that_day(:record_after_today(on("2027-12-28")))
  expect plan_on(unit, "2027-01-22", "2027-06-01") == :left_out
}

test "a year's holidays are needed only if the answer gets as far as that year" {
  expect plan_on(
    each(notified_unit(), unnotified_unit()),
    "2027-01-21",
    "2028-01-08",
  ) fails :unlisted_year(2028)

  // It will qualify on December 26, too late for an auction in 2027.
  var unit = unnotified_unit()
  unit.account.charges = [entry("2027-12-15", 150)]
  expect plan_on(unit, "2027-12-20", "2027-12-30") fails :unlisted_year(2028)

  unit.account.payments = [entry("2027-12-21", 1)]
  expect plan_on(unit, "2027-12-20", "2027-12-30")
    == :not_that_day(:record_after_today(on("2027-12-21")))
}

test "a unit on hold is neither ready nor given last days, and any other answer stays" {
  unit = Unit { ..each(notified_unit(), unnotified_unit()), hold: "dispute" }
  expect plan_on(unit, "2027-01-21", "2027-06-01") == :not_that_day(:on_hold)

  expect plan_on(unit, "2026-12-31", "2027-06-01") == :left_out
  expect plan_on(unit, "2027-01-21", "2027-01-27") is :not_that_day(:before_earliest(_))
  expect plan_on(unit, "2027-01-21", "2027-06-05") == :not_that_day(:closed_day)
  expect plan_on(unit, "2027-01-21", "2028-01-04") fails :unlisted_year(2028)
}

// The answer, or else the stop, as text.
fn answer_or_stop(unit: Unit, rules: Rules, today: Day, auction: Day) -> Text {
  found = plan(unit, rules, today, auction) catch e { return "stopped: {e}" }
  if found is :needs_notices(_) { "needs notices" } else { "{found}" }
}

test "whichever years are listed, a hold changes only ready and needs notices" {
  var rules = sample_rules()
  rules.calendar.listed_years = Set.of([2027, 2028, 2029].filter(_ => each(true, false)))
  for sent_count in 0..=2 {
    unit = Unit { ..notified_unit(), notices: notified_unit().notices[..sent_count] }
    for today in ["2026-12-31", "2027-01-05", "2027-01-21", "2027-12-20"].map(day => on(day)) {
      for auction in on("2027-01-20")..on("2029-03-01") by 11 {
        cleared = answer_or_stop(unit, rules, today, auction)
        expect answer_or_stop(Unit { ..unit, hold: "dispute" }, rules, today, auction)
          == if cleared is "ready" | "needs notices" {
            "{Plan.not_that_day(:on_hold)}"
          } else {
            cleared
          }
      }
    }
  }
}
