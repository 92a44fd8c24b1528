// A slow model of the program, written from README.md. It lives through the days one at a time,
// and shares no code with the program. Day 0 is Monday, January 4, 2027.
import time

pub type ModelDay = Int where 0 <= it <= 30
type Dollars = Int where 0 <= it <= 4
type Length = Int where 0 <= it <= 4
type Kind = plain | business | extended
type Policy = continues | notices | everything

data ModelWait { length: Length, kind: Kind }

pub data Case {
  minimum: Dollars,  // less one
  overdue: ModelWait,
  policy: Policy,
  waits: [ModelWait; 2],
  has_weekends: Bool,
  holidays: [ModelDay; 3],
  charges: [(ModelDay, Dollars); 5],
  payments: List<(ModelDay, Dollars)>,
  sent: [[ModelDay; 2]; 2],  // Each notice is sent twice, which may be on the same day.
}

pub fn date(day: Int) -> Text {
  "{time.Date { year: 2027, month: 1, day: 4 }.plus_days(day) else panic("it's in 2027")}"
}

fn ModelWait.words(self) -> Text {
  match @kind {
    :plain => "{@length} days"
    :business => "{@length} business days"
    :extended => "{@length} days ending on a business day"
  }
}

// Later notices lean toward later days, or few cases would get as far as an approval.
fn Case.sent_days(self, number: Int) -> List<Int> {
  @sent[number].map(day => day + 6 + 14 * number)
}

fn amounts_file(rows: [(ModelDay, Dollars)]) -> Text {
  "unit,date,amount\n" + rows.map(((day, amount)) => "U,{date(day)},{amount}\n").join("")
}

pub fn Case.files(self) -> List<(Text, Text)> {
  var notices = "unit,date,notice\n"
  for number in 0..2 {
    for day in @sent_days(number) { notices.add("U,{date(day)},N{number}\n") }
  }

  rules = """
    minimum owed: {@minimum + 1}
    overdue for: {@overdue.words()}
    partial payment: {if @policy == :continues { "continues" } else { "restarts {@policy.name}" }}
    notice 1: N0, wait {@waits[0].words()}
    notice 2: N1, wait {@waits[1].words()}
    closed weekdays: {if @has_weekends { "saturday, sunday" } else { "none" }}
    holidays 2027: {@holidays.map(day => Text(date(day)[5..])).join(", ")}
    """
  [
    ("units.csv", "unit,jurisdiction\nU,here\n"),
    ("charges.csv", amounts_file(@charges)),
    ("payments.csv", amounts_file(@payments)),
    ("notices.csv", notices),
    ("rules/here.txt", rules),
  ]
}

fn Case.is_open(self, day: Int) -> Bool {
  not (@has_weekends and day % 7 >= 5) and not @holidays.any(holiday => holiday == day)
}

fn Case.next_open(self, earliest: Int) -> Int {
  if @is_open(earliest) { earliest } else { @next_open(earliest + 1) }
}

fn Case.last_day_of(self, wait: ModelWait, start: Int) -> Int {
  var day = start
  for _ in 0..wait.length {
    day = if wait.kind == :business { @next_open(day + 1) } else { day + 1 }
  }

  if wait.kind == :extended { @next_open(day) } else { day }
}

fn Case.qualifies(self, today: Int) -> Bool {
  var overdue = 0
  for (due, amount) in @charges {
    if @last_day_of(@overdue, due) < today { overdue += amount }
  }

  for (paid, amount) in @payments {
    if paid > today or amount == 0 { continue }
    overdue -= amount
    if @policy == :everything and @last_day_of(@overdue, paid) >= today { return false }
  }

  overdue >= @minimum + 1
}

// Returns the day of each notice and whether it has been sent, and the day of the auction.
fn Case.schedule(self, today: Int) -> (List<(Int, Bool)>, Int)? {
  var start: Int? = none
  for day in 0..=today {
    if not @qualifies(day) {
      start = none
    } else if @policy == :notices
        and @payments.any(((paid, amount)) => paid == day and amount > 0) {
      start = day + 1
    } else if start is none {
      start = day
    }
  }

  var allowed = try start, steps = List<(Int, Bool)>()
  for number, wait in @waits {
    counted = @sent_days(number).filter(day => allowed <= day <= today).max()
    day = counted else @next_open(max(allowed, today))
    steps.push((day, counted is not none))
    allowed = @last_day_of(wait, day) + 1
  }

  (steps, @next_open(max(allowed, today)))
}

// Returns the lines of the report that give a notice's date or the auction's.
pub fn Case.dated_lines(self, today: Int) -> List<Text> {
  (steps, auction) = @schedule(today) else return []
  var lines = List<Text>()
  for number, (day, is_sent) in steps {
    through = date(@last_day_of(@waits[number], day))
    lines.push(
      "  N{number}: {if is_sent { "sent" } else { "SEND" }} on {date(day)}, wait through {through}"
    )
  }

  condition = if steps.all(step => step.1) {
    ""
  } else {
    ", if the notices are sent on those dates"
  }

  lines + ["  Earliest auction: {date(auction)}{condition}"]
}

pub fn Case.approves(self, today: Int, auction: Int) -> Bool {
  (steps, earliest) = @schedule(today) else return false
  steps.all(step => step.1)
    and auction >= earliest
    and @is_open(auction)
    and not @payments.any(((paid, amount)) => amount > 0 and today < paid <= auction)
    and not (@sent_days(0) + @sent_days(1)).any(day => today < day <= auction)
}
