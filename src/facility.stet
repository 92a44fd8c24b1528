// Reads the folder that holds a facility's records and rules.
import io
import ./records { Files }
import ./rules { Rules }
import ./stop { Stop }
import ./unit { Unit }

// A jurisdiction's rules, or the reason that there are none to go by.
pub type Law = known(Rules) | unknown(Stop)

pub fn read_units(folder: Path) -> List<Unit> {
  records.parse(Files {
    units: io.read_text("{folder}/units.csv"),
    charges: io.read_text("{folder}/charges.csv"),
    payments: io.read_text("{folder}/payments.csv"),
    notices: io.read_text("{folder}/notices.csv"),
  })
}

// Trouble here stops only the units of this jurisdiction, so it isn't a failure.
pub fn read_law(folder: Path, jurisdiction: Str) -> Law {
  if jurisdiction.is_empty() { return :unknown(:no_jurisdiction) }

  text = io.read_text("{folder}/rules/{jurisdiction}.txt") catch e {
    return :unknown(:unreadable_rules(e.reason))
  }

  found = rules.parse(text) catch e { return :unknown(:unusable_rules(e.problems)) }
  :known(found)
}
