// A slow model of the program, written from README.md. It lives through the days one at a time,
// and shares no code with the program. Day 0 is Monday, December 7, 2026, so most cases cross into
// another year.
import time

pub type ModelDay = Int where 0 <= it <= 30
type Length = Int where 0 <= it <= 4
type Kind = plain | business | extended
type Policy = continues | notices | everything

// Sums of these often miss each other by a cent.
table Amount | cents: Int | text: Str {
  dollar     | 100        | "1"
  nothing    | 0          | "0.00"
  cent       | 1          | "0.01"
  just_under | 99         | "0.99"
  just_over  | 101        | "1.01"
  several    | 250        | "2.5"
}

table Week  | words: Str {
  five_days | "saturday, sunday"
  every_day | "none"
  split     | "monday, friday"
}

// The years whose holidays the rules list. With `no_holidays`, they say that there are never any.
type Years = both | only_old | only_new | no_holidays

data ModelWait { length: Length, kind: Kind }

// Generated lists are seldom long, so each list here is drawn as an array and how much of it to
// use.
type OneToThree = Int where 1 <= it <= 3
type UpToThree = Int where 0 <= it <= 3
type UpToFive = Int where 0 <= it <= 5

data Law {
  minimum: Amount,  // less a cent
  overdue: ModelWait,
  policy: Policy,
  drawn_waits: ([ModelWait; 3], OneToThree),
  week: Week,
  years: Years,
  holidays: [ModelDay; 4],  // halved
}

type Place = Int where 0 <= it <= 1

table Hold | cell: Str                | reason: Str {
  blank    | ""                       | ""
  spaces   | "  "                     | ""
  word     | " no "                   | "no"
  quoted   | "\"Disputed, see file\"" | "Disputed, see file"
}

data Tenant {
  place: Place,
  // whether units.csv has a `tenant since`, which is then the day of the first row
  has_since: Bool,
  hold: Hold,
  charges: [(ModelDay, Amount); 5],
  drawn_payments: ([(ModelDay, Amount); 5], UpToFive),
  sent: [([ModelDay; 3], UpToThree); 3],
  reminded: ModelDay?,  // when a notice was sent that no rule names
}

pub data Case { laws: [Law; 2], drawn_tenants: ([Tenant; 3], OneToThree) }

fn Law.waits(self) -> [ModelWait] { @drawn_waits.0[..@drawn_waits.1] }
fn Tenant.payments(self) -> [(ModelDay, Amount)] { @drawn_payments.0[..@drawn_payments.1] }

// A tenant, under the law of their place.
pub data Unit { name: Text, law: Law, tenant: Tenant }

pub fn Case.units(self) -> List<Unit> {
  var units = List<Unit>()
  for number, tenant in @drawn_tenants.0[..@drawn_tenants.1] {
    units.push(Unit { name: "U{number}", law: @laws[tenant.place], tenant })
  }

  units
}

pub fn date(day: Int) -> Text {
  "{time.Date { year: 2026, month: 12, day: 7 }.plus_days(day) else panic("it's within a year")}"
}

fn year_of(day: Int) -> Int {
  if day < 25 { 2026 } else { 2027 }
}

fn money(cents: Int) -> Text {
  "{if cents < 0 { "-" } else { "" }}{cents.abs() / 100}.{(cents.abs() % 100).zero_pad(2)}"
}

fn ModelWait.words(self) -> Text {
  match @kind {
    :plain => "{@length} days"
    :business => "{@length} business days"
    :extended => "{@length} days ending on a business day"
  }
}

fn Law.minimum_cents(self) -> Int { @minimum.cents + 1 }

fn Law.lacks(self, year: Int) -> Bool {
  @years == if year == 2026 { Years.only_new } else { Years.only_old }
}

// They're spread over twice as many days as the charges, to reach the later waits too.
fn Law.days_off(self) -> List<Int> {
  if @years == :no_holidays { return [] }
  @holidays.map(day => 2 * day + day % 3 % 2).filter(day => not @lacks(year_of(day)))
}

fn Law.holiday_line(self, year: Int) -> Text {
  dates = @days_off().filter(day => year_of(day) == year).map(day => Text(date(day)[5..]))
  "holidays {year}: {if dates.is_empty() { "none" } else { dates.join(", ") }}"
}

fn Law.lines(self) -> List<Text> {
  var lines: List<Text> = [
    "minimum owed: {money(@minimum_cents())}",
    "overdue for: {@overdue.words()}",
    "partial payment: {if @policy == :continues { "continues" } else { "restarts {@policy.name}" }}",
  ]
  for number, wait in @waits() {
    lines.push("notice {number + 1}: N{number}, wait {wait.words()}")
  }

  lines.push("closed weekdays: {@week.words}")
  if @years == :no_holidays { return lines + ["holidays: none"] }
  lines + [2026, 2027].filter(year => not @lacks(year)).map(year => @holiday_line(year))
}

// Later notices lean toward later days, or few cases would get as far as an approval.
fn sent_day(drawn: Int, number: Int) -> Int { drawn + 6 + 14 * number }

fn Unit.sent_days(self, number: Int) -> List<Int> {
  (days, count) = @tenant.sent[number]
  days[..count].map(day => sent_day(day, number))
}

fn Unit.all_sent_days(self) -> List<Int> {
  var days = List<Int>()
  for number in 0..@law.waits().size { days += @sent_days(number) }
  if @tenant.reminded is some(day) { days.push(day) }
  days
}

fn Unit.paid_days(self) -> List<Int> {
  @tenant.payments().filter(row => row.1 != :nothing).map(row => Int(row.0))
}

fn Unit.since_cell(self) -> Text {
  if not @tenant.has_since { return "" }
  days = @tenant.charges[..].map(row => Int(row.0)) + @tenant.payments().map(row => Int(row.0))
  date((days + @all_sent_days()).min() else panic("there are always charges"))
}

// The rows are in no order of unit or date.
fn csv_file(last_column: Str, rows: [(Text, Int, Text)]) -> Text {
  shuffled = rows.sorted_by(row => row.1 * 7 % 11)
  "unit,date,{last_column}\n" + shuffled.map(row => "{row.0},{date(row.1)},{row.2}\n").join("")
}

pub fn Case.files(self) -> List<(Text, Text)> {
  var units = "unit,jurisdiction,tenant since,hold\n"
  var charges = List<(Text, Int, Text)>(), payments = List<(Text, Int, Text)>()
  var notices = List<(Text, Int, Text)>()
  for unit in @units() {
    hold = unit.tenant.hold.cell
    units.add("{unit.name},place{unit.tenant.place},{unit.since_cell()},{hold}\n")
    for (day, amount) in unit.tenant.charges { charges.push((unit.name, day, amount.text)) }
    for (day, amount) in unit.tenant.payments() {
      payments.push((unit.name.lower_ascii(), day, amount.text))
    }

    for number in 0..unit.law.waits().size {
      for day in unit.sent_days(number) { notices.push((unit.name, day, "n{number}")) }
    }

    if unit.tenant.reminded is some(day) { notices.push((unit.name, day, "Reminder")) }
  }

  [
    ("units.csv", units),
    ("charges.csv", csv_file("amount", charges)),
    ("payments.csv", csv_file("amount", payments)),
    ("notices.csv", csv_file("notice", notices)),
    ("rules/place0.txt", @laws[0].lines().join("\n")),
    ("rules/place1.txt", @laws[1].lines().join("\n")),
  ]
}

fn Law.is_closed_weekday(self, day: Int) -> Bool {
  match @week {
    :five_days => day % 7 >= 5
    :every_day => false
    :split => day % 7 is 0 | 4
  }
}

fn Law.is_open(self, day: Int) -> Bool { not @is_closed_weekday(day) and not @days_off().has(day) }

fn Law.next_open(self, earliest: Int) -> Int {
  if @is_open(earliest) { earliest } else { @next_open(earliest + 1) }
}

fn Law.last_day_of(self, wait: ModelWait, start: Int) -> Int {
  var day = start
  for _ in 0..wait.length {
    day = if wait.kind == :business { @next_open(day + 1) } else { day + 1 }
  }

  if wait.kind == :extended { @next_open(day) } else { day }
}

fn Unit.qualifies(self, today: Int) -> Bool {
  var overdue = 0
  for (due, amount) in @tenant.charges {
    if @law.last_day_of(@law.overdue, due) < today { overdue += amount.cents }
  }

  for (paid, amount) in @tenant.payments() {
    if paid > today or amount == :nothing { continue }
    overdue -= amount.cents
    if @law.policy == :everything and @law.last_day_of(@law.overdue, paid) >= today { return false }
  }

  overdue >= @law.minimum_cents()
}

// Returns the day from which notices count, if the unit is on the schedule.
fn Unit.start(self, today: Int) -> Int? {
  var start: Int? = none
  for day in 0..=today {
    if not @qualifies(day) {
      start = none
    } else if @law.policy == :notices and @paid_days().has(day) {
      start = day + 1
    } else if start is none {
      start = day
    }
  }

  start
}

data ModelStep { allowed: Int, day: Int, is_sent: Bool }

// Returns a step for each notice, and one more for the auction.
fn Unit.steps(self, start: Int, today: Int) -> List<ModelStep> {
  var allowed = start, steps = List<ModelStep>()
  for number, wait in @law.waits() {
    counted = @sent_days(number).filter(day => allowed <= day <= today).max()
    day = counted else @law.next_open(max(allowed, today))
    steps.push(ModelStep { allowed, day, is_sent: counted is not none })
    allowed = @law.last_day_of(wait, day) + 1
  }

  steps + [ModelStep { allowed, day: @law.next_open(max(allowed, today)), is_sent: false }]
}

// Returns the due date of the charge that takes what's unpaid on `today` up to the minimum.
fn Unit.owed_since(self, today: Int) -> Int? {
  var unpaid = -total_by(@tenant.payments(), today)
  for (due, amount) in @tenant.charges.sorted_by(row => row.0) {
    unpaid += amount.cents
    if due <= today and unpaid >= @law.minimum_cents() { return due }
  }

  none
}

fn total_by(rows: [(ModelDay, Amount)], today: Int) -> Int {
  rows.filter(row => row.0 <= today).sum(row => row.1.cents)
}

// Returns the first day on which the tenant would qualify if nothing more were paid.
fn Unit.qualifies_on(self, today: Int) -> Int {
  var unit = self
  for edit row in unit.tenant.drawn_payments.0 {
    if row.0 > today { row.1 = :nothing }
  }

  var day = today
  while not unit.qualifies(day) { day += 1 }
  day
}

fn days_from(first: Int, last: Int) -> List<Int> {
  List.filled_by(max(last + 1 - first, 0), at => first + at)
}

// Returns the days of a wait on which it matters whether the office is open.
fn Law.days_checked(self, wait: ModelWait, start: Int) -> List<Int> {
  match wait.kind {
    :plain => []
    :business => days_from(start + 1, @last_day_of(wait, start))
    :extended => days_from(start + wait.length, @last_day_of(wait, start))
  }
}

// The unit is stopped.
data Stop { reason: Text }

fn Unit.need_holidays(self, days: [Int]) {
  if days.first_where(day => @law.lacks(year_of(day))) is some(day) {
    fail Stop { reason: "no rule for \"holidays {year_of(day)}\"" }
  }
}

// Quotes the rules that begin with one of `names`, and those that close one of `days`.
fn Unit.quote(self, names: List<Text>, days: [Int]) -> Text {
  @need_holidays(days)
  closing = days.filter(day => not @law.is_open(day)).map(day => {
    if @law.is_closed_weekday(day) { "closed" } else { "holidays {year_of(day)}" }
  })

  var text = ""
  for index, line in @law.lines() {
    if (names + closing).any(name => line.starts_with(name)) {
      text.add("      rules/place{@tenant.place}.txt:{index + 1}: {line}\n")
    }
  }

  text
}

pub fn Unit.is_on_hold(self) -> Bool { not @tenant.hold.reason.is_empty() }

fn Unit.heading(self, standing: Str, today: Int) -> Text {
  balance = total_by(@tenant.charges, today) - total_by(@tenant.payments(), today)
  var text = "Unit {@name}: {standing}\n"
  if @is_on_hold() { text.add("  On hold: {@tenant.hold.reason}\n") }
  text.add("  Balance {money(balance)}")
  if @last_paid(today) is some(day) { text.add(", last paid on {date(day)}") }
  text.add("\n")

  later = (@paid_days() + @all_sent_days()).count(day => day > today)
  records = if later == 1 { "payment or notice" } else { "payments or notices" }
  if later > 0 {
    text.add("  Not counted: {later} {records} dated after {date(today)}\n")
  }

  text
}

fn Unit.last_paid(self, today: Int) -> Int? { @paid_days().filter(day => day <= today).max() }

// Explains a process that began, or will begin, on `start`.
fn Unit.start_lines(self, lead: Str, start: Int, today: Int) -> Text {
  names: List<Text> = ["minimum", "overdue", "partial"]
  since = @owed_since(min(start - 1, today)) else 0
  if @last_paid(today) is some(paid) {
    restarted = "  {lead} {date(start)}: the payment on {date(paid)} restarted the process\n"
    if @law.policy == :everything and paid > since {
      return restarted + @quote(names, @law.days_checked(@law.overdue, paid))
    }

    if @law.policy == :notices and @qualifies(paid) { return restarted + @quote(names, []) }
  }

  "  {lead} {date(start)}: {money(@law.minimum_cents())} or more unpaid since {date(since)}\n"
    + @quote(names, @law.days_checked(@law.overdue, since))
}

fn Unit.schedule_lines(self, start: Int, today: Int) -> Text {
  if @tenant.reminded is some(day) and start <= day <= today {
    fail Stop { reason: "no rule for \"Reminder\", sent on {date(day)}" }
  }

  steps = @steps(start, today)
  var text = ""
  for number, wait in @law.waits() {
    step = steps[number]
    action = if step.is_sent { "sent" } else { "SEND" }
    through = date(@law.last_day_of(wait, step.day))
    text.add("  N{number}: {action} on {date(step.day)}, wait through {through}\n")
    if not step.is_sent and @sent_days(number).filter(day => day <= today).max() is some(early) {
      allowed = date(step.allowed)
      text.add("    The one sent on {date(early)} doesn't count, since it came before {allowed}\n")
    }

    searched = if step.is_sent { [] } else { days_from(max(step.allowed, today), step.day) }
    text.add(@quote(["notice {number + 1}"], searched + @law.days_checked(wait, step.day)))
  }

  auction = steps[@law.waits().size]
  is_all_sent = steps.count(step => step.is_sent) == @law.waits().size
  condition = if is_all_sent { "" } else { ", if the notices are sent on those dates" }
  text
    + "  Earliest auction: {date(auction.day)}{condition}\n"
    + @quote(["notice {@law.waits().size}"], days_from(max(auction.allowed, today), auction.day))
}

fn Unit.report(self, today: Int) -> Text {
  since = @owed_since(today) else {
    is_paid_up = total_by(@tenant.payments(), today) >= total_by(@tenant.charges, today)
    standing = if is_paid_up { "paid up" } else { "owes too little to qualify" }
    return @heading(standing, today) + @quote(["minimum"], [])
  }

  // Whether the debt is old enough today has to be known, unless a payment restarted that wait.
  if not (@law.policy == :everything and (@last_paid(today) else since) > since) {
    @need_holidays(@law.days_checked(@law.overdue, since))
  }

  start = @start(today) else return @heading("doesn't qualify yet", today)
    + @start_lines("Unless more is paid, qualifies on", @qualifies_on(today), today)

  @heading("ON THE SCHEDULE", today)
    + @start_lines("Notices count from", start, today)
    + @schedule_lines(start, today)
}

fn Unit.stopped(self, stop: Stop, today: Int) -> Text {
  @heading("STOPPED, for lack of rules", today)
    + "  rules/place{@tenant.place}.txt: {stop.reason}\n"
}

// Returns the exit code and the output of `schedule`.
pub fn Case.schedule(self, today: Int) -> (Int, Text) {
  var code = 0, text = "Standing on {date(today)}\n"
  for unit in @units() {
    section = unit.report(today) catch e {
      code = 1
      unit.stopped(e, today)
    }

    text.add("\n{section}")
  }

  (code, text)
}

// Returns why the auction isn't approved, with any rules that are quoted for it.
fn Unit.refusal(self, today: Int, auction: Int) -> Text? {
  if @is_on_hold() { return "the unit is on hold\n" }

  start = @start(today) else return "the unit isn't on the schedule\n"
  steps = @steps(start, today)
  for number in 0..@law.waits().size {
    if not steps[number].is_sent { return "\"N{number}\" still has to be sent\n" }
  }

  earliest = steps[@law.waits().size].day
  if auction < earliest { return "the earliest date is {date(earliest)}\n" }
  closing = @quote([], [auction])
  if not @law.is_open(auction) { return "that isn't a business day\n{closing}" }

  days = @paid_days() + @all_sent_days()
  if days.filter(day => today < day <= auction).max() is some(later) {
    return "a payment or notice is dated {date(later)}, after {date(today)}. "
      + "Ask again with --on {date(later)}\n"
  }

  latest = try days.filter(day => day > auction).max()
  "a payment or notice is dated {date(latest)}, after the auction. Check its date\n"
}

// Returns the exit code and the output of `approve`.
pub fn Unit.approve(self, today: Int, auction: Int) -> (Int, Text) {
  title = "Standing on {date(today)}\n\n"
  (report, refusal) = (@report(today), @refusal(today, auction)) catch e {
    return (1, title + @stopped(e, today))
  }

  if refusal is some(reason) {
    return (1, "{title}{report}\nNOT APPROVED: auction on {date(auction)}: {reason}")
  }

  (0, "{title}{report}\nAPPROVED: auction on {date(auction)}, unless a payment comes in first\n")
}

// Returns the last business day from which all of `wait` comes before `next`, by trying each.
fn Law.last_day_for(self, wait: ModelWait, next: Int) -> Int {
  days_from(0, next).filter(day => @is_open(day) and @last_day_of(wait, day) < next).max()
    else panic("the notice can be sent in time")
}

// The groups of a plan, in the order of its counts.
table Group | words: Str {
  ready     | "ready"
  needing   | "needing notices"
  not_then  | "not that day"
  stopped   | "stopped"
  left_out  | "left out"
}

data Planned { group: Group, text: Text, next_last_day: Int = 0 }

fn Unit.not_that_day(self, reason: Str, today: Int) -> Planned {
  Planned { group: :not_then, text: "{@heading("NOT THAT DAY", today)}  {reason}\n" }
}

fn Unit.planned(self, today: Int, auction: Int) -> Planned {
  _ = @report(today)  // This fails if `schedule` stops the unit.
  if @owed_since(today) is none { return Planned { group: :left_out, text: "" } }
  if (@paid_days() + @all_sent_days()).filter(day => day > today).max() is some(later) {
    return @not_that_day("A payment or notice is dated {date(later)}, after {date(today)}", today)
  }

  start = @start(today) else @qualifies_on(today)
  _ = @schedule_lines(start, today)  // This fails if the earliest auction needs an unlisted year.
  steps = @steps(start, today)
  earliest = steps[@law.waits().size].day
  if earliest > auction {
    return @not_that_day("The earliest date is {date(earliest)}", today)
  }

  // There are only two years, so the last days are in this one or in that of a day that's checked.
  @need_holidays([auction])
  if not @law.is_open(auction) { return @not_that_day("That isn't a business day", today) }

  var lines = "", next = auction
  for number, wait in reverse @law.waits() {
    if steps[number].is_sent { continue }
    next = @law.last_day_for(wait, next)
    is_first = steps[..number].all(step => step.is_sent)
    lead = if is_first { "from {date(steps[number].day)} to" } else { "after that wait, by" }
    lines = "  N{number}: send {lead} {date(next)}\n{@quote(["notice {number + 1}"], [])}{lines}"
  }

  if @is_on_hold() { return @not_that_day("The unit is on hold", today) }
  if lines.is_empty() {
    return Planned { group: :ready, text: @heading("READY", today) }
  }

  Planned { group: :needing, text: @heading("NEEDS NOTICES", today) + lines, next_last_day: next }
}

// Returns the exit code and the output of `plan`.
pub fn Case.plan(self, today: Int, auction: Int) -> (Int, Text) {
  units = @units().map(unit => {
    unit.planned(today, auction) catch e {
      Planned { group: :stopped, text: unit.stopped(e, today) }
    }
  })

  var text = "Plan on {date(today)} for an auction on {date(auction)}\n\n"
  for unit in units.sorted_by(each => (Int(each.group), each.next_last_day)) {
    if unit.group != :left_out { text.add("{unit.text}\n") }
  }

  counts = Group.all.map(group => "{units.count(unit => unit.group == group)} {group.words}")
  (if units.any(unit => unit.group == :stopped) { 1 } else { 0 }, "{text}{counts.join(", ")}\n")
}

// Returns this case without the payments and notices that are dated after `today`.
pub fn Case.as_of(self, today: Int) -> Case {
  var case = self
  for edit tenant in case.drawn_tenants.0 {
    for edit row in tenant.drawn_payments.0 {
      if row.0 > today { row.1 = :nothing }
    }

    if (tenant.reminded else 0) > today { tenant.reminded = none }
    for number in 0..3 {
      edit drawn = tenant.sent[number]
      drawn.0.sort()
      drawn.1 = drawn.0[..drawn.1].count(day => sent_day(day, number) <= today)
    }
  }

  case
}

pub fn Case.without_holds(self) -> Case {
  var case = self
  for edit tenant in case.drawn_tenants.0 { tenant.hold = :blank }
  case
}

pub fn Unit.business_day_after(self, written: Str) -> Text {
  day = days_from(0, 200).first_where(each => date(each) == written) else panic("it's in range")
  date(@law.next_open(day + 1))
}
