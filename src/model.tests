// A slow model of the program, written from README.md. It lives through the days one at a time,
// and shares no code with the program. Day 0 is Monday, December 7, 2026, so most cases cross into
// another year.
import time

pub type ModelDay = Int where 0 <= it <= 30
type Length = Int where 0 <= it <= 4
type Kind = plain | business | extended
type Policy = continues | notices | everything

// Sums of these often miss each other by a cent.
table Amount | cents: Int | text: Str {
  dollar     | 100        | "1"
  nothing    | 0          | "0.00"
  cent       | 1          | "0.01"
  just_under | 99         | "0.99"
  just_over  | 101        | "1.01"
  several    | 250        | "2.5"
}

table Week  | words: Str {
  five_days | "saturday, sunday"
  every_day | "none"
  split     | "monday, friday"
}

data ModelWait { length: Length, kind: Kind }
type Waits = List<ModelWait> where 1 <= it.size <= 3

data Law {
  minimum: Amount,  // less a cent
  overdue: ModelWait,
  policy: Policy,
  waits: Waits,
  week: Week,
  holidays: [ModelDay; 4],  // halved
}

type Place = Int where 0 <= it <= 1
type Rows = List<(ModelDay, Amount)> where it.size <= 5
type Sendings = List<ModelDay> where it.size <= 3

data Tenant { place: Place, charges: [(ModelDay, Amount); 5], payments: Rows, sent: [Sendings; 3] }
type Tenants = List<Tenant> where 1 <= it.size <= 3

pub data Case { laws: [Law; 2], tenants: Tenants }

// A tenant, under the law of their place.
pub data Unit { name: Text, law: Law, tenant: Tenant }

pub fn Case.units(self) -> List<Unit> {
  var units = List<Unit>()
  for number, tenant in @tenants {
    units.push(Unit { name: "U{number}", law: @laws[tenant.place], tenant })
  }

  units
}

pub fn date(day: Int) -> Text {
  "{time.Date { year: 2026, month: 12, day: 7 }.plus_days(day) else panic("it's within a year")}"
}

fn year_of(day: Int) -> Int {
  if day < 25 { 2026 } else { 2027 }
}

fn money(cents: Int) -> Text {
  "{if cents < 0 { "-" } else { "" }}{cents.abs() / 100}.{(cents.abs() % 100).zero_pad(2)}"
}

fn ModelWait.words(self) -> Text {
  match @kind {
    :plain => "{@length} days"
    :business => "{@length} business days"
    :extended => "{@length} days ending on a business day"
  }
}

fn Law.minimum_cents(self) -> Int { @minimum.cents + 1 }

// They're spread over twice as many days as the charges, to reach the later waits too.
fn Law.days_off(self) -> List<Int> { @holidays.map(day => 2 * day + day % 3 % 2) }

fn Law.holiday_line(self, year: Int) -> Text {
  dates = @days_off().filter(day => year_of(day) == year).map(day => Text(date(day)[5..]))
  "holidays {year}: {if dates.is_empty() { "none" } else { dates.join(", ") }}"
}

fn Law.lines(self) -> List<Text> {
  var lines: List<Text> = [
    "minimum owed: {money(@minimum_cents())}",
    "overdue for: {@overdue.words()}",
    "partial payment: {if @policy == :continues { "continues" } else { "restarts {@policy.name}" }}",
  ]
  for number, wait in @waits {
    lines.push("notice {number + 1}: N{number}, wait {wait.words()}")
  }

  lines + ["closed weekdays: {@week.words}", @holiday_line(2026), @holiday_line(2027)]
}

// Later notices lean toward later days, or few cases would get as far as an approval.
fn Unit.sent_days(self, number: Int) -> List<Int> {
  @tenant.sent[number].map(day => day + 6 + 14 * number)
}

fn Unit.all_sent_days(self) -> List<Int> {
  var days = List<Int>()
  for number in 0..@law.waits.size { days += @sent_days(number) }
  days
}

fn Unit.paid_days(self) -> List<Int> {
  @tenant.payments.filter(row => row.1 != :nothing).map(row => Int(row.0))
}

// The rows are in no order of unit or date.
fn csv_file(last_column: Str, rows: [(Text, Int, Text)]) -> Text {
  shuffled = rows.sorted_by(row => row.1 * 7 % 11)
  "unit,date,{last_column}\n" + shuffled.map(row => "{row.0},{date(row.1)},{row.2}\n").join("")
}

pub fn Case.files(self) -> List<(Text, Text)> {
  var units = "unit,jurisdiction\n"
  var charges = List<(Text, Int, Text)>(), payments = List<(Text, Int, Text)>()
  var notices = List<(Text, Int, Text)>()
  for unit in @units() {
    units.add("{unit.name},place{unit.tenant.place}\n")
    for (day, amount) in unit.tenant.charges { charges.push((unit.name, day, amount.text)) }
    for (day, amount) in unit.tenant.payments {
      payments.push((unit.name.lower_ascii(), day, amount.text))
    }

    for number in 0..unit.law.waits.size {
      for day in unit.sent_days(number) { notices.push((unit.name, day, "n{number}")) }
    }
  }

  [
    ("units.csv", units),
    ("charges.csv", csv_file("amount", charges)),
    ("payments.csv", csv_file("amount", payments)),
    ("notices.csv", csv_file("notice", notices)),
    ("rules/place0.txt", @laws[0].lines().join("\n")),
    ("rules/place1.txt", @laws[1].lines().join("\n")),
  ]
}

fn Law.is_closed_weekday(self, day: Int) -> Bool {
  match @week {
    :five_days => day % 7 >= 5
    :every_day => false
    :split => day % 7 is 0 | 4
  }
}

fn Law.is_open(self, day: Int) -> Bool { not @is_closed_weekday(day) and not @days_off().has(day) }

fn Law.next_open(self, earliest: Int) -> Int {
  if @is_open(earliest) { earliest } else { @next_open(earliest + 1) }
}

fn Law.last_day_of(self, wait: ModelWait, start: Int) -> Int {
  var day = start
  for _ in 0..wait.length {
    day = if wait.kind == :business { @next_open(day + 1) } else { day + 1 }
  }

  if wait.kind == :extended { @next_open(day) } else { day }
}

fn Unit.qualifies(self, today: Int) -> Bool {
  var overdue = 0
  for (due, amount) in @tenant.charges {
    if @law.last_day_of(@law.overdue, due) < today { overdue += amount.cents }
  }

  for (paid, amount) in @tenant.payments {
    if paid > today or amount == :nothing { continue }
    overdue -= amount.cents
    if @law.policy == :everything and @law.last_day_of(@law.overdue, paid) >= today { return false }
  }

  overdue >= @law.minimum_cents()
}

// Returns the day from which notices count, if the unit is on the schedule.
fn Unit.start(self, today: Int) -> Int? {
  var start: Int? = none
  for day in 0..=today {
    if not @qualifies(day) {
      start = none
    } else if @law.policy == :notices and @paid_days().has(day) {
      start = day + 1
    } else if start is none {
      start = day
    }
  }

  start
}

data ModelStep { allowed: Int, day: Int, is_sent: Bool }

// Returns a step for each notice, and one more for the auction.
fn Unit.steps(self, start: Int, today: Int) -> List<ModelStep> {
  var allowed = start, steps = List<ModelStep>()
  for number, wait in @law.waits {
    counted = @sent_days(number).filter(day => allowed <= day <= today).max()
    day = counted else @law.next_open(max(allowed, today))
    steps.push(ModelStep { allowed, day, is_sent: counted is not none })
    allowed = @law.last_day_of(wait, day) + 1
  }

  steps + [ModelStep { allowed, day: @law.next_open(max(allowed, today)), is_sent: false }]
}

// Returns the lines of the report that give a notice's date or the auction's.
pub fn Unit.dated_lines(self, today: Int) -> List<Text> {
  start = @start(today) else return []
  steps = @steps(start, today)
  var lines = List<Text>()
  for number, step in steps[..@law.waits.size] {
    action = if step.is_sent { "sent" } else { "SEND" }
    through = date(steps[number + 1].allowed - 1)
    lines.push("  N{number}: {action} on {date(step.day)}, wait through {through}")
  }

  is_ready = steps.count(step => step.is_sent) == @law.waits.size
  condition = if is_ready { "" } else { ", if the notices are sent on those dates" }
  lines + ["  Earliest auction: {date(steps[@law.waits.size].day)}{condition}"]
}

pub fn Unit.approves(self, today: Int, auction: Int) -> Bool {
  start = @start(today) else return false
  steps = @steps(start, today)
  steps.count(step => step.is_sent) == @law.waits.size
    and auction >= steps[@law.waits.size].day
    and @law.is_open(auction)
    and not (@paid_days() + @all_sent_days()).any(day => today < day <= auction)
}
