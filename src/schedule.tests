import ./calendar { date_of }
import ./helpers { on, sample_rules }

// Plans a process that began on Tuesday, January 5, 2027. The first notice has a wait of 7 days,
// and the second of 5 business days. All dates are in 2027.
fn dates(sent: [(Size, Str)], today: Str) -> Text {
  sendings = sent.map(((notice, date)) => Sending { notice, day: on("2027-{date}") })
  schedule = plan(sample_rules(), sendings, on("2027-01-05"), on("2027-{today}"))
  steps =
    schedule.steps.map(step => "{if step.is_done() { "sent" } else { "send" }} {date_of(step.day)}")
  "{steps.join(", ")}, auction {date_of(schedule.auction)}".replace("2027-", "")
}

test "each step follows the wait before it" {
  expect dates([], "01-05") == "send 01-05, send 01-13, auction 01-22"
  expect dates([(0, "01-05"), (1, "01-13")], "01-14") == "sent 01-05, sent 01-13, auction 01-22"
}

test "nothing is planned in the past, or on a closed day" {
  expect dates([], "01-16") == "send 01-19, send 01-27, auction 02-04"
  expect dates([(0, "01-05"), (1, "01-13")], "02-06") == "sent 01-05, sent 01-13, auction 02-08"
}

test "a notice that's sent late pushes back all that follows" {
  expect dates([(0, "01-08")], "01-08") == "sent 01-08, send 01-19, auction 01-27"
  expect dates([(0, "01-05"), (1, "01-20")], "01-20") == "sent 01-05, sent 01-20, auction 01-28"
}

test "a notice that's sent too early, or out of order, has to be sent again" {
  expect dates([(0, "01-04"), (1, "01-13")], "01-14") == "send 01-14, send 01-22, auction 02-01"
  expect dates([(0, "01-05"), (1, "01-12")], "01-14") == "sent 01-05, send 01-14, auction 01-25"
  expect dates([(1, "01-13")], "01-14") == "send 01-14, send 01-22, auction 02-01"
}

test "a notice that's sent again counts from the later day" {
  expect dates([(0, "01-14"), (1, "01-13"), (0, "01-05")], "01-14")
    == "sent 01-14, send 01-22, auction 02-01"
}

test "a notice that's dated after today hasn't been sent" {
  expect dates([(0, "01-06")], "01-05") == dates([], "01-05")
}

test "there's no schedule that runs into a year whose holidays aren't listed" {
  expect dates([], "12-20") fails :unlisted_year(2028)
}
