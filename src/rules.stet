// One jurisdiction's rules, and the file that they're read from. README.md has the layout.
import time
import unicode
import ./calendar { Calendar, Counting, Day, Wait, Weekday }
import ./money { Money, has_three_decimals }

// A line of the file as it was written, with its comment, to quote as the reason for a date.
pub data Source { line: Int, text: Text }

// Two names are the same if their keys are, which ignores case.
pub data NoticeName { written: Text, key: Text }

pub fn NoticeName.new(written: Str) -> NoticeName {
  NoticeName { written, key: unicode.name_key(written) }
}

// `wait` has to run out after this notice, before the next notice or the auction.
pub data Notice { name: NoticeName, wait: Wait, source: Source }

pub table PartialPayment | words: Str {
  continues              | "continues"
  restarts_notices       | "restarts notices"
  restarts_everything    | "restarts everything"
}

pub data Sources {
  minimum: Source,
  overdue: Source,
  partial_payment: Source,
  closed_weekdays: Source,
  holidays: Map<Int, Source>,  // by year
}

pub data Rules {
  minimum: Money,
  overdue: Wait,
  partial_payment: PartialPayment,
  notices: List<Notice>,
  calendar: Calendar,
  sources: Sources,
} where minimum > 0 and notices.size > 0

// Whether `fuller` could be these rules, with the holidays of more years listed.
pub spec fn Rules.allows(self, fuller: Rules) -> Bool {
  fuller.minimum == @minimum
    and fuller.overdue == @overdue
    and fuller.partial_payment == @partial_payment
    and fuller.notices == @notices
    and @calendar.allows(fuller.calendar)
}

// `line` is none for a rule that isn't there.
pub data Problem { line: Int?, message: Text }
pub data Unusable { problems: List<Problem> }

type BadLine { message: Text }

// The rules that have been read so far.
type Draft {
  minimum: (Money, Source)? = none,
  overdue: (Wait, Source)? = none,
  partial_payment: (PartialPayment, Source)? = none,
  closed_weekdays: (List<Weekday>, Source)? = none,
  notices: List<Notice> = [],
  has_no_holidays: Bool = false,
  holidays: Set<Day> = Set(),
  holiday_sources: Map<Int, Source> = Map(),
}

// Stops at the first line that's wrong. If none is, it reports every rule that's missing.
pub fn parse(text: Str) -> Rules {
  var draft = Draft {}
  for index, line in text.trim_prefix("\u{feff}").lines() {
    source = Source { line: index + 1, text: unicode.trim(line) }
    draft.add_line(source) catch e {
      fail Unusable { problems: [Problem { line: source.line, message: e.message }] }
    }
  }

  draft.finish() else fail Unusable {
    problems: draft.missing()
      .map(name => Problem { line: none, message: "no rule for \"{name}\"" }),
  }
}

fn Draft.missing(self) -> List<Text> {
  var names = List<Text>()
  if @minimum is none { names.push("minimum owed") }
  if @overdue is none { names.push("overdue for") }
  if @partial_payment is none { names.push("partial payment") }
  if @notices.is_empty() { names.push("notice 1") }
  if @closed_weekdays is none { names.push("closed weekdays") }
  if not @says_holidays() { names.push("holidays") }
  names
}

fn Draft.says_holidays(self) -> Bool { @has_no_holidays or not @holiday_sources.is_empty() }

fn Draft.finish(self) -> Rules? {
  // Nothing has a default: each rule is the one that was read, and comes with its own line.
  claim if result is some(rules) {
    @minimum == (rules.minimum, rules.sources.minimum)
      and @overdue == (rules.overdue, rules.sources.overdue)
      and @partial_payment == (rules.partial_payment, rules.sources.partial_payment)
      and @closed_weekdays == (rules.calendar.closed_weekdays, rules.sources.closed_weekdays)
      and @notices == rules.notices
      and @holidays == rules.calendar.holidays
  }

  // A year's holidays are known only if a line lists them, or says that there are never any.
  claim every year: Int {
    if result is some(rules) {
      rules.calendar.lacks_year(year) == not (@has_no_holidays or @holiday_sources.has(year))
    }
  }

  (minimum, minimum_source) = try @minimum
  (overdue, overdue_source) = try @overdue
  (partial_payment, partial_payment_source) = try @partial_payment
  (closed_weekdays, closed_source) = try @closed_weekdays
  if @notices.is_empty() or not @says_holidays() { return none }

  listed_years: Set<Int>? = if @has_no_holidays { none } else { Set.of(@holiday_sources.keys()) }
  Rules {
    minimum,
    overdue,
    partial_payment,
    notices: @notices,
    calendar: Calendar { closed_weekdays, holidays: @holidays, listed_years },
    sources: Sources {
      minimum: minimum_source,
      overdue: overdue_source,
      partial_payment: partial_payment_source,
      closed_weekdays: closed_source,
      holidays: @holiday_sources,
    },
  }
}

fn Draft.add_line(edit self, source: Source) {
  // An editor may show what follows one of these as a line of its own, though it's in a comment.
  if source.text.replace("\t", " ").has_controls()
      or ["\u{2028}", "\u{2029}"].any(separator => source.text.contains(separator)) {
    fail BadLine { message: line_ending }
  }

  (written, comment) = source.text.cut('#')
  rule = unicode.trim(written)
  if rule.is_empty() { return }

  (name, some(value)) = rule.cut(':') else fail BadLine { message: "expected RULE: VALUE" }
  match plain(name).words().list() {
    ["minimum", "owed"] => set_once(edit @minimum, parse_minimum(plain(value)), source)
    ["overdue", "for"] => set_once(edit @overdue, parse_wait(plain(value)), source)
    ["partial", "payment"] => set_once(edit @partial_payment, parse_policy(plain(value)), source)
    ["closed", "weekdays"] => set_once(edit @closed_weekdays, parse_weekdays(plain(value)), source)
    ["notice", number] => @add_notice(number, value, source)
    ["holidays", ..] if seems_to_list_a_day(comment else "") => {
      fail BadLine { message: "a holiday seems to be in the comment" }
    }
    ["holidays", year] => @add_holidays(year, plain(value), source)
    ["holidays"] => {
      if plain(value) != "none" { fail BadLine { message: holidays_layout } }
      if @says_holidays() { fail BadLine { message: given_twice } }
      @has_no_holidays = true
    }
    else => fail BadLine { message: "there's no rule called \"{name.trim()}\"" }
  }
}

// Naming a holiday in the middle of its line makes a comment of those that follow it.
fn seems_to_list_a_day(comment: Str) -> Bool {
  after_comma = comment.cut(',').1 else return false
  after_comma.split(',').any(item => {
    unicode.trim(item).bytes is ['0'..='9', '0'..='9', '-', '0'..='9', '0'..='9', ..]
  })
}

const given_twice = "an earlier line already gives this rule"
const line_ending = "a line has to end in LF or CR LF, and have no control character but a tab"
const notice_layout = "expected a name and a wait, as in \"Lien notice, wait 14 days\""

const holidays_layout =
  "expected \"holidays: none\", or a year's, as in \"holidays 2027: 01-01, 12-25\""

fn set_once<T>(edit slot: (T, Source)?, take value: T, source: Source) {
  if slot is not none { fail BadLine { message: given_twice } }
  slot = (value, source)
}

// Notices are numbered so that a line that's lost or moved is noticed.
fn Draft.add_notice(edit self, number: Str, value: Str, source: Source) {
  expected = @notices.size + 1
  if number != "{expected}" { fail BadLine { message: "expected notice {expected} next" } }

  (written_name, some(rest)) = value.cut_last(',') else fail BadLine { message: notice_layout }
  name = NoticeName(unicode.trim(written_name))
  if name.key.is_empty() { fail BadLine { message: notice_layout } }

  ending = plain(rest)
  wait = ending.strip_prefix("wait ") else fail BadLine { message: notice_layout }
  if @notices.any(notice => notice.name.key == name.key) {
    fail BadLine { message: "an earlier notice has the same name" }
  }

  @notices.push(Notice { name, wait: parse_wait(wait), source })
}

fn Draft.add_holidays(edit self, written_year: Str, value: Str, source: Source) {
  new_year = time.Date.parse("{written_year}-01-01") else fail BadLine { message: holidays_layout }
  if @has_no_holidays or @holiday_sources.has(new_year.year) {
    fail BadLine { message: given_twice }
  }

  for item in list_items(value) {
    date = time.Date.parse("{written_year}-{item}")
      else fail BadLine { message: "\"{item}\" isn't a day of {written_year}, written as MM-DD" }
    _ = @holidays.add(date.day_number())
  }

  @holiday_sources[new_year.year] = source
}

fn parse_minimum(value: Str) -> Money {
  if not has_three_decimals(value) and Money.read(value) is some(amount) and amount > 0 {
    return amount
  }

  fail BadLine { message: "expected an amount such as 100.00, or 0.01 if any debt is enough" }
}

fn parse_wait(value: Str) -> Wait {
  (number, unit) = value.cut(' ')
  counting: Counting? = match unit else "" {
    "day" | "days" => :every_day
    "business day" | "business days" => :business_days
    "day ending on a business day" | "days ending on a business day" => :ending_on_business_day
    else => none
  }

  if counting is some(how) and number.parse_digits(10) is some(n) and Size.of(n) is some(days) {
    return Wait { days, counting: how }
  }

  fail BadLine {
    message: "expected \"N days\", \"N business days\" or \"N days ending on a business day\"",
  }
}

fn parse_policy(value: Str) -> PartialPayment {
  PartialPayment.all.first_where(policy => policy.words == value) else fail BadLine {
    message: "expected \"continues\", \"restarts notices\" or \"restarts everything\"",
  }
}

fn parse_weekdays(value: Str) -> List<Weekday> {
  var closed = List<Weekday>()
  for item in list_items(value) {
    weekday = Weekday.from_name(item) else fail BadLine { message: "\"{item}\" isn't a weekday" }
    closed.push_unique(weekday)
  }

  if closed.size == Weekday.all.size { fail BadLine { message: "this leaves no business day" } }
  closed
}

// An empty list has to be written as "none", so that a blank isn't taken for one.
fn list_items(value: Str) -> List<Text> {
  if value == "none" { [] } else { value.split(',').map(item => Text(item.trim())) }
}

// Returns the words in lower case, with one space between them.
fn plain(text: Str) -> Text { text.lower_ascii().words().list().join(" ") }
