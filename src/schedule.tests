import ./calendar { date_of }
import ./helpers { on, sample_rules, sending }

// Dates a process that began on Tuesday, January 5, 2027. The late notice has a wait of 7 days,
// and the lien notice of 5 business days. All dates are in 2027.
fn dates(sent: [(Str, Str)], today: Str) -> Text {
  sendings = sent.map(((notice, date)) => sending("2027-{date}", "{notice} notice"))
  schedule = earliest_schedule(sample_rules(), sendings, on("2027-01-05"), on("2027-{today}"))
  steps =
    schedule.steps.map(step => "{if step.is_done() { "sent" } else { "send" }} {date_of(step.day)}")
  "{steps.join(", ")}, auction {date_of(schedule.auction)}".replace("2027-", "")
}

test "each step follows the wait before it" {
  expect dates([], "01-05") == "send 01-05, send 01-13, auction 01-22"
  expect dates([("late", "01-05"), ("lien", "01-13")], "01-14")
    == "sent 01-05, sent 01-13, auction 01-22"
}

test "nothing is scheduled in the past, or on a closed day" {
  expect dates([], "01-16") == "send 01-19, send 01-27, auction 02-04"
  expect dates([("late", "01-05"), ("lien", "01-13")], "02-06")
    == "sent 01-05, sent 01-13, auction 02-08"
}

test "a notice that's sent late pushes back all that follows" {
  expect dates([("late", "01-08")], "01-08") == "sent 01-08, send 01-19, auction 01-27"
  expect dates([("late", "01-05"), ("lien", "01-20")], "01-20")
    == "sent 01-05, sent 01-20, auction 01-28"
}

test "a notice that's sent too early, or out of order, has to be sent again" {
  expect dates([("late", "01-04"), ("lien", "01-13")], "01-14")
    == "send 01-14, send 01-22, auction 02-01"
  expect dates([("late", "01-05"), ("lien", "01-12")], "01-14")
    == "sent 01-05, send 01-14, auction 01-25"
  expect dates([("lien", "01-13")], "01-14") == "send 01-14, send 01-22, auction 02-01"
}

test "a notice that's sent again counts from the later day" {
  expect dates([("late", "01-14"), ("lien", "01-13"), ("late", "01-05")], "01-14")
    == "sent 01-14, send 01-22, auction 02-01"
}

test "a notice that's dated after today hasn't been sent" {
  expect dates([("late", "01-06")], "01-05") == dates([], "01-05")
}

test "there's no schedule that runs into a year whose holidays aren't listed" {
  expect dates([], "12-20") fails :unlisted_year(2028)
}
