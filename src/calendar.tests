import ./helpers { on }

// January 18, 2027 is a Monday.
fn office() -> Calendar {
  Calendar {
    closed_weekdays: [:saturday, :sunday],
    holidays: Set.of([on("2027-01-18")]),
    listed_years: Set.of([2027]),
  }
}

fn after(days: Size, counting: Counting, start: Str) -> Text {
  "{date_of(office().after_wait(Wait { days, counting }, on(start)))}"
}

test "a wait leaves out the day that it's counted from, and lasts through its last day" {
  expect after(14, :every_day, "2027-03-01") == "2027-03-16"
  expect after(1, :every_day, "2028-02-28") == "2028-03-01"
  expect after(0, each(Counting.all), "2027-03-01") == "2027-03-02"
}

test "business days skip weekends and holidays" {
  expect after(1, :business_days, "2027-01-14") == "2027-01-16"
  expect after(2, :business_days, "2027-01-14") == "2027-01-20"
  expect after(1, :business_days, "2027-01-16") == "2027-01-20"
}

test "a wait can be made to end on a business day" {
  expect after(7, :ending_on_business_day, "2027-01-08") == "2027-01-16"
  expect after(8, :ending_on_business_day, "2027-01-08") == "2027-01-20"
}

test "the first business day may be the day itself" {
  expect office().first_business_day(on("2027-01-15")) == on("2027-01-15")
  expect office().first_business_day(on("2027-01-16")) == on("2027-01-19")
}

test "nothing is assumed about a year whose holidays aren't listed" {
  expect after(5, :business_days, "2027-12-28") fails :unlisted_year(2028)
  expect office().first_business_day(on("2026-12-31")) fails :unlisted_year(2026)
}

test "a wait can't go past the last date" {
  expect after(1, :every_day, "9999-12-29") == "9999-12-31"
  expect after(each(2, 1 << 56), :every_day, "9999-12-29") fails :after_year_9999
}

fn last_start(days: Size, counting: Counting, next: Str) -> Text {
  "{date_of(office().last_start(Wait { days, counting }, on(next)))}"
}

test "a wait's last start leaves all of it before the next step, and is a business day" {
  expect last_start(14, :every_day, "2027-03-16") == "2027-03-01"
  expect last_start(14, :every_day, "2027-02-02") == "2027-01-15"
  expect last_start(2, :business_days, "2027-01-20") == "2027-01-14"
  expect last_start(0, each(Counting.all), "2027-01-19") == "2027-01-15"
}

test "a wait that has to end on a business day may have to start sooner" {
  expect last_start(4, :every_day, "2027-01-19") == "2027-01-14"
  expect last_start(4, :ending_on_business_day, "2027-01-19") == "2027-01-11"
}

test "counting back needs the years of the start and its wait, and no others" {
  expect last_start(5, each(Counting.all), "2027-01-04") fails :unlisted_year(2026)

  // The start is Friday, 2027-11-26, and 400 days from then is Saturday, 2028-12-30.
  calendar = Calendar { ..office(), listed_years: Set.of([2027, 2029]) }
  next = on("2029-01-02")
  expect calendar.last_start(Wait { days: 400, counting: :every_day }, next) == on("2027-11-26")
  expect calendar.last_start(
    Wait { days: 400, counting: :ending_on_business_day },
    next,
  ) fails :unlisted_year(2028)
}
