import ./account { Entry }
import ./helpers { entry, notified_unit, on, sample_rules, sending }

fn refusal(unit: Unit, today: Str, auction: Str) -> Refusal? {
  decide(unit, sample_rules(), on(today), on(auction)).refusal
}

test "an auction is approved from the day that the last wait has run out" {
  expect refusal(notified_unit(), "2027-01-21", "2027-01-27") == :before_earliest(on("2027-01-28"))
  expect refusal(notified_unit(), "2027-01-21", each("2027-01-28", "2027-06-01")) is none
  expect refusal(notified_unit(), "2027-01-28", "2027-01-28") is none
}

test "it isn't approved for a closed day, a past day or a year without its holidays" {
  expect refusal(notified_unit(), "2027-01-21", "2027-01-30") == :closed_day
  expect refusal(notified_unit(), "2027-01-29", "2027-01-28") == :before_earliest(on("2027-01-29"))
  expect refusal(notified_unit(), "2027-01-21", "2028-01-04") fails :unlisted_year(2028)
}

test "a notice that's only scheduled isn't enough" {
  expect refusal(notified_unit(), "2027-01-19", "2027-06-01") == :notice_not_sent("Lien notice")
}

test "a payment stops the auction, even if an earlier date is asked about" {
  unit = notified_unit([entry("2027-01-28", 150)])
  expect refusal(unit, "2027-01-28", "2027-01-28") == :not_on_schedule
  expect refusal(unit, "2027-01-21", "2027-01-28") == :record_up_to_auction(on("2027-01-28"))
}

test "so does a notice that's sent again" {
  var unit = notified_unit()
  unit.notices.push(sending("2027-01-26", "Lien notice"))
  expect refusal(unit, "2027-01-26", "2027-01-28") == :before_earliest(on("2027-02-03"))
  expect refusal(unit, "2027-01-21", "2027-01-28") == :record_up_to_auction(on("2027-01-26"))
}

test "the day to ask again on is that of the last record, whatever the order of the rows" {
  (first, second) = each(("2027-01-22", "2027-01-27"), ("2027-01-27", "2027-01-22"))
  var unit = notified_unit([entry(first, 1), entry(second, 1)])
  unit.notices.push(sending("2027-01-25", "Lien notice"))
  expect refusal(unit, "2027-01-21", "2027-01-28") == :record_up_to_auction(on("2027-01-27"))
}

test "a payment or any notice after the auction stops it, from the next day to the last" {
  day = each("2027-01-29", "9999-12-31")
  var unit = notified_unit()
  match each("payment", "Lien notice", "Reminder") {
    "payment" => unit.account.payments.push(entry(day, 0.01))
    name => unit.notices.push(sending(day, name))
  }

  expect refusal(unit, each("2027-01-21", "2027-01-28"), "2027-01-28")
    == :record_after_auction(on(day))
}

test "every other reason comes before a record after the auction" {
  unit = notified_unit([entry("2027-12-28", 150)])
  expect refusal(unit, "2027-01-02", "2027-01-28") == :not_on_schedule
  expect refusal(unit, "2027-01-19", "2027-01-28") == :notice_not_sent("Lien notice")
  expect refusal(unit, "2027-01-21", "2027-01-27") == :before_earliest(on("2027-01-28"))
  expect refusal(unit, "2027-01-21", "2027-01-30") == :closed_day
  expect refusal(unit, "2027-01-21", "2027-12-28") == :record_up_to_auction(on("2027-12-28"))
}

test "a hold comes before every other reason, and needs no holidays for the auction's year" {
  payments: List<Entry> = if each(false, true) { [entry("2027-02-10", 150)] } else { [] }
  unit = Unit { ..notified_unit(payments), hold: "dispute" }
  today = each("2027-01-02", "2027-01-19", "2027-01-21")
  auction = each("2027-01-27", "2027-01-28", "2027-01-30", "2027-06-01", "2028-01-04")
  expect refusal(unit, today, auction) == :on_hold
}

test "a unit on hold is stopped if its schedule is" {
  unit = Unit { ..notified_unit(), hold: "dispute" }
  expect refusal(unit, "2028-01-03", "2028-01-04") fails :unlisted_year(2028)
}
