// Lays out the lines that are printed about one unit.
import printf
import ./calendar { Day, date_of }
import ./rules { Source }
import ./unit { Unit }

// `file` has the rules that are quoted.
pub type Section { file: Text, pub readonly text: Text = "" }

pub fn Section.without_heading(unit: Unit) -> Section { Section { file: unit.rules_file() } }

pub fn Section.new(unit: Unit, standing: Str, today: Day) -> Section {
  var section = Section.without_heading(unit)
  section.add_line("Unit {unit.name}: {standing}")
  if unit.hold is some(reason) { section.say("On hold: {reason}") }

  last_paid = unit.account.last_payment_day(today).map(day => ", last paid on {date_of(day)}")
  section.say("Balance {unit.account.balance(today)}{last_paid else ""}")

  later = unit.account.payments.count(paid => paid.day > today)
    + unit.notices.count(sending => sending.day > today)
  if later > 0 {
    records = later.with_noun("payment or notice", "payments or notices")
    section.say("Not counted: {records} dated after {date_of(today)}")
  }

  section
}

// The files' text is in most lines, and mustn't be able to forge one or drive the terminal.
pub fn Section.add_line(edit self, line: Str) {
  @text.add("{printf.replace_control_chars(line.replace("\t", " "))}\n")
}

pub fn Section.say(edit self, line: Str) { @add_line("  {line}") }

pub fn Section.cite(edit self, sources: [Source]) {
  for source in sources.sorted_by(each => each.line).chunks_by(each => each.line) {
    @add_line("      {@file}:{source[0].line}: {source[0].text}")
  }
}
