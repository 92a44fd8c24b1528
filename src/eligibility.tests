import ./account { Entry }
import ./calendar { Wait, date_of }
import ./helpers { entry, on, sample_rules }

// Rent of 100.00 is due in January, February and March, and is listed out of order.
fn standing(policy: Str, payments: [Entry], today: Str) -> Text {
  charges = ["2027-03-01", "2027-01-01", "2027-02-01"].map(date => entry(date, 100))
  match eligibility_on(Account { charges, payments }, sample_rules(policy), on(today)) {
    :below_minimum => "below minimum"
    :too_recent(start) => "not until {date_of(start.day)}"
    :qualifies(start) => "from {date_of(start.day)}"
  }
}

fn any_policy() -> Str { each("continues", "restarts notices", "restarts everything") }

test "a tenant qualifies once the minimum is overdue for long enough" {
  policy = any_policy()
  expect standing(policy, [], "2026-12-31") == "below minimum"
  expect standing(policy, [], "2027-01-11") == "not until 2027-01-12"
  expect standing(policy, [], each("2027-01-12", "2027-06-01")) == "from 2027-01-12"
}

test "a payment that leaves a cent too little ends the process, but not before its date" {
  policy = any_policy()
  payments = [entry("2027-01-20", 0.01)]
  expect standing(policy, payments, "2027-01-19") == "from 2027-01-12"
  expect standing(policy, payments, "2027-01-20") == "below minimum"
}

test "a payment goes to the oldest charge, and a tenant who qualifies again starts afresh" {
  payments = [entry("2027-02-05", 100)]
  expect standing("continues", payments, "2027-02-05") == "not until 2027-02-12"
  expect standing("continues", payments, "2027-02-20") == "from 2027-02-12"
}

test "the rules say what a partial payment restarts" {
  payments = [entry("2027-03-15", 50), entry("2027-02-20", 60)]
  expect standing("continues", payments, "2027-03-15") == "from 2027-01-12"
  expect standing("restarts notices", payments, "2027-03-15") == "from 2027-03-16"
  expect standing("restarts everything", payments, "2027-03-15") == "not until 2027-03-26"
  expect standing("restarts everything", payments, "2027-03-26") == "from 2027-03-26"
}

test "paying ahead covers later charges, and restarts nothing" {
  expect standing(any_policy(), [entry("2026-12-01", 200)], "2027-04-01") == "from 2027-03-12"
}

test "a payment that restarts everything leaves no need for the holidays of the years before it" {
  rules = Rules {
    ..sample_rules("restarts everything"),
    overdue: Wait { days: 5, counting: :business_days },
  }

  charges = [entry("2025-06-01", 200)]
  account = Account { charges, payments: [entry("2027-01-20", 10)] }
  expect eligibility_on(account, rules, on("2027-02-01")) == :qualifies(Start {
    day: on("2027-01-28"),
    owed_since: on("2025-06-01"),
    restarted_on: on("2027-01-20"),
  })

  expect eligibility_on(account, rules, on("2027-01-19")) fails :unlisted_year(2025)
}
