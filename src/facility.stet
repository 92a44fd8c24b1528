// Reads the folder that holds a facility's records and rules.
import io
import ./records { Files }
import ./rules { Rules }
import ./unit { Unit }

// A jurisdiction's rules, or the reasons that there are none to go by.
pub type Law = known(Rules) | unknown(List<Text>)

pub fn read_units(folder: Path) -> List<Unit> {
  records.parse(Files {
    units: io.read_text("{folder}/units.csv"),
    charges: io.read_text("{folder}/charges.csv"),
    payments: io.read_text("{folder}/payments.csv"),
    notices: io.read_text("{folder}/notices.csv"),
  })
}

// Trouble here stops only the units of this jurisdiction, so it isn't a failure.
pub fn read_law(folder: Path, unit: Unit) -> Law {
  jurisdiction = unit.jurisdiction
  if jurisdiction.is_empty() {
    return :unknown(["units.csv gives this unit no jurisdiction"])
  }

  file = unit.rules_file()
  text = io.read_text("{folder}/rules/{jurisdiction}.txt") catch e {
    return :unknown(["{file}: {e.reason}"])
  }

  found = rules.parse(text) catch e {
    return :unknown(e.problems.map(problem => {
      place = if problem.line is some(line) { "{file}:{line}" } else { file }
      "{place}: {problem.message}"
    }))
  }

  :known(found)
}
