// A jurisdiction's business days, and how its waits are counted.
import time

pub type Day = time.DayNumber

pub const first_day = -719_528  // 0000-01-01
pub const last_day = 2_932_896  // 9999-12-31

pub fn date_of(day: Day) -> time.Date { time.Date.from_day_number(day) }

pub type Weekday = monday | tuesday | wednesday | thursday | friday | saturday | sunday

pub fn weekday_of(day: Day) -> Weekday {
  // Day 0, January 1, 1970, was a Thursday.
  claim Int(result) == (day + 3).floor_mod(7)

  Weekday.all[date_of(day).weekday() - 1]
}

pub type Counting =
  | every_day
  | business_days
  | ending_on_business_day  // Every day counts, but the wait goes on until a business day is over.

pub data Wait { days: Size, counting: Counting }

pub data Calendar {
  closed_weekdays: List<Weekday>,
  holidays: Set<Day>,
  // The years whose holidays were listed, or none if the jurisdiction never has any.
  listed_years: Set<Int>?,
}

// A date was needed that the calendar says nothing about.
pub type CalendarGap = unlisted_year(Int) | after_year_9999

pub spec fn Calendar.is_business_day(self, day: Int) -> Bool {
  first_day <= day <= last_day
    and not @closed_weekdays.has(weekday_of(day))
    and not @holidays.has(day)
}

// Counts the business days that are after `start` and before `end`.
spec fn Calendar.business_days_between(self, start: Int, end: Int) -> Int {
  claim result >= 0
  decreases max(end - start, 0)

  if end <= start + 1 { return 0 }
  @business_days_between(start, end - 1) + if @is_business_day(end - 1) { 1 } else { 0 }
}

// Whether a wait that's counted from `start` is over when `day` begins. Neither of the two counts.
pub spec fn Calendar.has_run_out(self, wait: Wait, start: Int, day: Int) -> Bool {
  day > start + wait.days and match wait.counting {
    :every_day => true
    :business_days => @business_days_between(start, day) >= wait.days
    :ending_on_business_day => any last in start + wait.days..day { @is_business_day(last) }
  }
}

// Whether `day` is the first on which the wait has run out.
pub spec fn Calendar.runs_out_on(self, wait: Wait, start: Int, day: Int) -> Bool {
  @has_run_out(wait, start, day) and not @has_run_out(wait, start, day - 1)
}

// Whether `start` is the latest business day from which the wait has run out on `next`.
pub spec fn Calendar.is_last_start(self, wait: Wait, start: Int, next: Int) -> Bool {
  @is_business_day(start) and @has_run_out(wait, start, next) and every later in start + 1..next {
    not (@is_business_day(later) and @has_run_out(wait, later, next))
  }
}

pub spec fn Calendar.lacks_year(self, year: Int) -> Bool {
  @listed_years is some(years) and not years.has(year)
}

// Whether the calendar says if `day` is a holiday.
pub spec fn Calendar.knows(self, day: Int) -> Bool {
  first_day <= day <= last_day and not @lacks_year(date_of(day).year)
}

// Whether it knows each day that could lengthen a wait from `start`, until that's over on `over`.
pub spec fn Calendar.knows_wait(self, wait: Wait, start: Int, over: Int) -> Bool {
  match wait.counting {
    :every_day => true
    :business_days => every day in start + 1..over { @knows(day) }
    :ending_on_business_day => every day in start + wait.days..over { @knows(day) }
  }
}

// Whether the calendar says enough to tell when the wait ends.
pub spec fn Calendar.can_count(self, wait: Wait, start: Int) -> Bool {
  any over in start..=last_day {
    @has_run_out(wait, start, over) and @knows_wait(wait, start, over)
  }
}

// Whether `day` is the first business day on or after `earliest`, with no unknown day on the way.
pub spec fn Calendar.next_opens_on(self, earliest: Int, day: Int) -> Bool {
  day >= earliest
    and @knows(day)
    and @is_business_day(day)
    and every closed in earliest..day { @knows(closed) and not @is_business_day(closed) }
}

// Whether `other` could be this calendar, with the holidays of more years listed.
pub spec fn Calendar.allows(self, other: Calendar) -> Bool {
  every day in first_day..=last_day {
    if @knows(day) {
      other.knows(day) and other.is_business_day(day) == @is_business_day(day)
    }
  }
}

// Fails for a year whose holidays weren't listed, since any of its days might be one.
pub fn Calendar.is_open(self, day: Day) -> Bool {
  claim if succeeds { result == @is_business_day(day) }
  claim fails == @lacks_year(date_of(day).year)

  year = date_of(day).year
  if @listed_years is some(years) and not years.has(year) { fail CalendarGap.unlisted_year(year) }
  not @closed_weekdays.has(weekday_of(day)) and not @holidays.has(day)
}

pub fn days_after(day: Day, count: Size) -> Day {
  Day.of(day + count) else fail CalendarGap.after_year_9999
}

// Returns the first business day on or after `earliest`.
pub fn Calendar.first_business_day(self, earliest: Day) -> Day {
  claim if succeeds { @next_opens_on(earliest, result) }

  // It fails only when it would have to guess about a day.
  claim every open: Day {
    if @next_opens_on(earliest, open) { succeeds }
  }

  claim if fails :unlisted_year(year) { @lacks_year(year) }

  var day = earliest
  while not @is_open(day) { day = days_after(day, 1) }
  day
}

// Returns the first day on which the wait has run out.
pub fn Calendar.after_wait(self, wait: Wait, start: Day) -> Day {
  claim if succeeds { @has_run_out(wait, start, result) }
  claim if succeeds { not @has_run_out(wait, start, result - 1) }

  // It fails exactly when it would have to guess about a day.
  claim if succeeds { @knows_wait(wait, start, result) }
  claim succeeds == @can_count(wait, start)
  claim if fails :unlisted_year(year) { @lacks_year(year) }

  proof more_time_is_enough(self, wait)
  last = match wait.counting {
    :every_day => days_after(start, wait.days)
    :business_days => @business_days_after(start, wait.days)
    :ending_on_business_day => @first_business_day(days_after(start, wait.days))
  }

  days_after(last, 1)
}

fn Calendar.business_days_after(self, start: Day, count: Size) -> Day {
  claim if succeeds { result >= start + count }
  claim if succeeds { @business_days_between(start, result + 1) == count }
  claim if succeeds {
    result == start or @business_days_between(start, result) < count
  }

  claim if succeeds {
    every day in start + 1..=result { @knows(day) }
  }

  claim every over: Day {
    if @business_days_between(start, over) >= count
        and (every day in start + 1..over { @knows(day) }) {
      succeeds
    }
  }

  var day = start, counted = 0
  while counted < count {
    invariant counted == @business_days_between(start, day + 1) and counted <= count

    day = days_after(day, 1)
    if @is_open(day) { counted += 1 }
  }

  day
}

// Returns the latest business day from which the wait has run out on `next`. The caller has to know
// that there is one, since the count can't go back past the year 0.
pub fn Calendar.last_start(self, wait: Wait, next: Day) -> Day {
  claim if succeeds { @is_last_start(wait, result, next) }
  claim if succeeds { @knows(result) and @can_count(wait, result) }

  // It's the same day whatever the holidays of the unlisted years turn out to be.
  claim every other: Calendar {
    if succeeds and @allows(other) { other.is_last_start(wait, result, next) }
  }

  claim if fails :unlisted_year(year) { @lacks_year(year) }

  start = @business_day_before(@too_late_to_start(wait, next))

  // `approve` will count this wait forwards, and may then meet a year that was skipped above.
  _ = @after_wait(wait, start)
  start
}

// Returns the first day from which the wait wouldn't have run out on `next`.
fn Calendar.too_late_to_start(self, wait: Wait, next: Day) -> Int {
  claim every other: Calendar, start: Int {
    if succeeds and @allows(other) { other.has_run_out(wait, start, next) == (start < result) }
  }

  claim if fails :unlisted_year(year) { @lacks_year(year) }

  match wait.counting {
    :every_day => next - wait.days
    :business_days => @business_days_before(next, wait.days)
    :ending_on_business_day => @business_day_before(next) - wait.days + 1
  }
}

fn Calendar.business_day_before(self, end: Int) -> Day {
  claim if succeeds { result < end and @knows(result) and @is_business_day(result) }
  claim if succeeds {
    every day in result + 1..end { @knows(day) and not @is_business_day(day) }
  }

  claim if fails :unlisted_year(year) { @lacks_year(year) }

  var day = Day(end - 1)
  while not @is_open(day) { day -= 1 }
  day
}

fn Calendar.business_days_before(self, end: Day, count: Size) -> Day {
  claim if succeeds { result <= end - count }
  claim every other: Calendar, start: Int {
    if succeeds and @allows(other) {
      (start < end and other.business_days_between(start, end) >= count) == (start < result)
    }
  }

  claim if fails :unlisted_year(year) { @lacks_year(year) }

  var day = end
  for counted in 0..count {
    invariant every other: Calendar, start: Int {
      if @allows(other) {
        if start < day {
          other.business_days_between(start, end)
            == other.business_days_between(start, day) + counted
        } else {
          start >= end or other.business_days_between(start, end) < counted
        }
      }
    }

    earlier = @business_day_before(day)
    prove every other: Calendar, start: Int {
      if @allows(other) {
        other.business_days_between(start, day)
          == if start < earlier { other.business_days_between(start, earlier) + 1 } else { 0 }
      }
    } by {
      closed_days_add_nothing(other, start, earlier, day)
    }

    day = earlier
  }

  day
}

proof fn closed_days_add_nothing(calendar: Calendar, start: Int, open: Int, end: Int) {
  require open < end and calendar.is_business_day(open)
  require every day in open + 1..end { not calendar.is_business_day(day) }

  claim calendar.business_days_between(start, end)
    == if start < open { calendar.business_days_between(start, open) + 1 } else { 0 }
  decreases end - open

  if end > open + 1 { closed_days_add_nothing(calendar, start, open, end - 1) }
}

// A wait that has run out stays so, and would have too if it had started earlier.
pub proof fn more_time_is_enough(calendar: Calendar, wait: Wait) {
  claim every start: Int, day: Int, earlier: Int, later: Int {
    if calendar.has_run_out(wait, start, day) and earlier <= start and day <= later {
      calendar.has_run_out(wait, earlier, later)
    }
  }
}

// A wait over known days ends on the same day, whatever the other years' holidays turn out to be.
pub proof fn known_wait_stands(calendar: Calendar, wait: Wait, start: Int, over: Int) {
  require calendar.runs_out_on(wait, start, over), calendar.knows_wait(wait, start, over)

  claim every other: Calendar {
    if calendar.allows(other) { other.runs_out_on(wait, start, over) }
  }
}
