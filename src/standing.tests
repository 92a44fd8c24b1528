import ./calendar { date_of }
import ./helpers { entry, notified_unit, on, sample_rules, sending }

fn auction(unit: Unit, policy: Str, today: Str) -> Text {
  :scheduled(_, schedule) = assess(unit, sample_rules(policy), on(today)) else return "none"
  "{date_of(schedule.auction)}"
}

test "notices outlast a partial payment only if the rules say so" {
  unit = notified_unit([entry("2027-01-21", 50)])
  expect auction(unit, "continues", "2027-01-21") == "2027-01-28"
  expect auction(unit, "restarts notices", "2027-01-21") == "2027-02-09"
  expect auction(unit, "restarts everything", "2027-01-21") == "none"
}

test "a payment that restarts the process cancels a notice of the same day" {
  unit = notified_unit([entry("2027-01-12", 50)])
  expect auction(unit, "restarts notices", "2027-01-21") == "2027-02-08"
}

test "a tenant who pays comes off the schedule, and the old notices never count again" {
  unit = notified_unit([entry("2027-01-27", each(50.01, 150))])
  expect auction(unit, "continues", "2027-01-27") == "none"
  expect auction(unit, "continues", "2027-02-12") == "2027-03-02"
}

test "a notice that has no rule stops the schedule, unless it's from before this process" {
  var unit = notified_unit()
  unit.notices.push(sending("2027-01-11", "Reminder"))
  expect auction(unit, "continues", "2027-01-21") == "2027-01-28"

  misspelled = sending("2027-01-21", "Lein notice")
  unit.notices.push(misspelled)
  expect auction(unit, "continues", "2027-01-21") fails UnknownNotice { .. }
}
