// Why a unit is stopped for lack of rules, and how that's worded.
import system { FsError }
import ./calendar { CalendarGap, Day, date_of }
import ./rules { Problem }
import ./schedule { Sending }
import ./section { Section }
import ./unit { Unit }

pub type Stop =
  | no_jurisdiction
  | unreadable_rules(FsError)
  | unusable_rules(List<Problem>)
  | calendar_gap(CalendarGap)
  | unknown_notice(Sending)

pub fn Stop.describe(self, unit: Unit, today: Day) -> Text {
  var section = Section(unit, "STOPPED, for lack of rules", today)
  file = unit.rules_file()
  match self {
    :no_jurisdiction => section.say("units.csv gives this unit no jurisdiction")
    :unreadable_rules(reason) => section.say("{file}: {reason}")
    :unusable_rules(problems) => for problem in problems {
      place = if problem.line is some(line) { "{file}:{line}" } else { file }
      section.say("{place}: {problem.message}")
    }
    :calendar_gap(:unlisted_year(year)) =>
      section.say("{file}: no rule for \"holidays {year.zero_pad(4)}\"")
    :calendar_gap(:after_year_9999) =>
      section.say("{file}: the schedule would go past the year 9999")
    :unknown_notice(sent) =>
      section.say("{file}: no rule for \"{sent.name.written}\", sent on {date_of(sent.day)}")
  }

  section.text
}
