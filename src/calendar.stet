// A jurisdiction's business days, and how its waits are counted.
import time

pub type Day = time.DayNumber

pub const first_day = -719_528  // 0000-01-01
const last_day = 2_932_896      // 9999-12-31

pub fn date_of(day: Day) -> time.Date { time.Date.from_day_number(day) }

pub type Weekday = monday | tuesday | wednesday | thursday | friday | saturday | sunday

pub fn weekday_of(day: Day) -> Weekday { Weekday.all[date_of(day).weekday() - 1] }

pub type Counting =
  | every_day
  | business_days
  | ending_on_business_day  // Every day counts, but the wait goes on until a business day is over.

pub data Wait { days: Size, counting: Counting }

pub data Calendar {
  closed_weekdays: List<Weekday>,
  holidays: Set<Day>,
  // The years whose holidays were listed, or none if the jurisdiction never has any.
  listed_years: Set<Int>?,
}

// A date was needed that the calendar says nothing about.
pub type CalendarGap = unlisted_year(Int) | after_year_9999

pub spec fn Calendar.is_business_day(self, day: Int) -> Bool {
  first_day <= day <= last_day
    and not @closed_weekdays.has(weekday_of(day))
    and not @holidays.has(day)
}

// Counts the business days that are after `start` and before `end`.
spec fn Calendar.business_days_between(self, start: Int, end: Int) -> Int {
  claim result >= 0
  decreases max(end - start, 0)

  if end <= start + 1 { return 0 }
  @business_days_between(start, end - 1) + if @is_business_day(end - 1) { 1 } else { 0 }
}

// Whether a wait that's counted from `start` is over when `day` begins. Neither of the two counts.
pub spec fn Calendar.has_run_out(self, wait: Wait, start: Int, day: Int) -> Bool {
  day > start + wait.days and match wait.counting {
    :every_day => true
    :business_days => @business_days_between(start, day) >= wait.days
    :ending_on_business_day => any last in start + wait.days..day { @is_business_day(last) }
  }
}

// Fails for a year whose holidays weren't listed, since any of its days might be one.
pub fn Calendar.is_open(self, day: Day) -> Bool {
  claim if succeeds { result == @is_business_day(day) }
  claim fails == (@listed_years is some(years) and not years.has(date_of(day).year))

  year = date_of(day).year
  if @listed_years is some(years) and not years.has(year) { fail CalendarGap.unlisted_year(year) }
  not @closed_weekdays.has(weekday_of(day)) and not @holidays.has(day)
}

pub fn days_after(day: Day, count: Size) -> Day {
  Day.of(day + count) else fail CalendarGap.after_year_9999
}

// Returns the first business day on or after `earliest`.
pub fn Calendar.first_business_day(self, earliest: Day) -> Day {
  claim if succeeds { result >= earliest and @is_business_day(result) }
  claim if succeeds {
    every day in earliest..result { not @is_business_day(day) }
  }

  var day = earliest
  while not @is_open(day) { day = days_after(day, 1) }
  day
}

// Returns the first day on which the wait has run out.
pub fn Calendar.after_wait(self, wait: Wait, start: Day) -> Day {
  claim if succeeds { @has_run_out(wait, start, result) }
  claim if succeeds { not @has_run_out(wait, start, result - 1) }

  last = match wait.counting {
    :every_day => days_after(start, wait.days)
    :business_days => @business_days_after(start, wait.days)
    :ending_on_business_day => @first_business_day(days_after(start, wait.days))
  }

  days_after(last, 1)
}

fn Calendar.business_days_after(self, start: Day, count: Size) -> Day {
  claim if succeeds { result >= start + count }
  claim if succeeds { @business_days_between(start, result + 1) == count }
  claim if succeeds {
    result == start or @business_days_between(start, result) < count
  }

  var day = start, counted = 0
  while counted < count {
    invariant counted == @business_days_between(start, day + 1) and counted <= count

    day = days_after(day, 1)
    if @is_open(day) { counted += 1 }
  }

  day
}

// A wait that has run out stays so, and would have too if it had started earlier.
pub proof fn more_time_is_enough(calendar: Calendar, wait: Wait) {
  claim every start: Int, day: Int, earlier: Int, later: Int {
    if calendar.has_run_out(wait, start, day) and earlier <= start and day <= later {
      calendar.has_run_out(wait, earlier, later)
    }
  }
}
