// Reads a facility's four CSV files. Any row that's wrong fails the whole read, since the row that
// would be skipped might be a payment.
import csv
import time
import unicode
import ./account { Account, Entry }
import ./calendar { Day, date_of }
import ./money { Money }
import ./records/amounts { read_amount }
import ./records/layout { Layout, OptionalColumn }
import ./records/rows { BadRow, each_row }
import ./rules { NoticeName }
import ./schedule { Sending }
import ./unit { Unit }

// The text of each file.
pub data Files { units: Text, charges: Text, payments: Text, notices: Text }

data UnitRow { unit: Text, jurisdiction: Text, tenant_since: time.Date?, hold: Text? }
data NoticeRow { unit: Text, date: time.Date, notice: Text }

// A charge or a payment. Its amount is read later, so that a former tenant's row is reported as one
// whatever its amount.
data EntryRow { unit: Text, date: time.Date }

UnitRow is csv.Csv { tenant_since as "tenant since" }
NoticeRow is csv.Csv
EntryRow is csv.Csv

const units_layout = Layout {
  file: "units.csv",
  columns: ["unit", "jurisdiction"],
  optional_columns: [
    OptionalColumn { name: "hold", near_names: ["hold", "holds"] },
    OptionalColumn { name: "tenant since", near_names: ["tenant since"] },
  ],
  is_dated: false,
}

const charges_layout = Layout {
  file: "charges.csv",
  columns: ["unit", "date", "amount"],
  is_dated: true,
}

const payments_layout = Layout { ..charges_layout, file: "payments.csv" }

const notices_layout = Layout {
  file: "notices.csv",
  columns: ["unit", "date", "notice"],
  is_dated: true,
}

// The units, by `unicode.name_key`.
type Units = Map<Text, Unit>

spec fn has_no_former_records(units: Units) -> Bool {
  every _, unit in units { unit.has_no_former_record() }
}

// Returns the units in the order that they're listed.
pub fn parse(files: Files) -> List<Unit> {
  // No former tenant's record is among a unit's.
  claim if succeeds {
    every unit in result { unit.has_no_former_record() }
  }

  var units = Map<Text, Unit>()
  each_row<UnitRow>(units_layout, files.units, (row, _) => {
    // A unit starts with no records, and each of the other files keeps this true.
    invariant has_no_former_records(units)

    key = unicode.name_key(row.unit)
    if key.is_empty() { fail BadRow { message: "the unit is blank" } }
    if units.has(key) {
      fail BadRow { message: "unit \"{row.unit}\" is listed twice" }
    }

    reason = unicode.trim(row.hold else "")
    units[key] = Unit {
      name: row.unit,
      jurisdiction: row.jurisdiction,
      tenant_since: row.tenant_since?.day_number(),
      hold: if reason.is_empty() { none } else { reason },
    }
  })

  each_entry(
    charges_layout,
    files.charges,
    edit units,
    (edit account, entry) => account.charges.push(entry),
  )
  each_entry(
    payments_layout,
    files.payments,
    edit units,
    (edit account, entry) => account.payments.push(entry),
  )
  each_row<NoticeRow>(notices_layout, files.notices, (row, _) => {
    invariant has_no_former_records(units)

    edit unit = units.get(unicode.name_key(row.unit)) else fail unknown_unit(row.unit)
    day = day_in_tenancy(unit, row.date)
    unit.notices.push(Sending { name: NoticeName(row.notice), day })
  })

  units.values()
}

fn unknown_unit(name: Str) -> BadRow { BadRow { message: "unit \"{name}\" isn't in units.csv" } }

// Fails if a row with this date is a former tenant's.
fn day_in_tenancy(unit: Unit, date: time.Date) -> Day {
  day = date.day_number()
  if unit.tenant_since is some(since) and day < since {
    fail BadRow { message: "the row is dated before its unit's \"tenant since\", {date_of(since)}" }
  }

  day
}

// It's inline so that the proof of `parse` can see what `add` does.
inline fn each_entry(layout: Layout, text: Str, edit units: Units, add: fn(edit Account, Entry)) {
  proved require has_no_former_records(units)

  // If the whole file can be added up, so can any part of an account.
  var total: Money = 0
  each_row<EntryRow>(layout, text, (row, reader) => {
    invariant has_no_former_records(units)

    edit unit = units.get(unicode.name_key(row.unit)) else fail unknown_unit(row.unit)
    day = day_in_tenancy(unit, row.date)
    amount = read_amount(layout, reader)
    total = total.checked_add(amount)
      else fail BadRow { message: "the amounts are too large to add up" }

    // A payment of nothing mustn't restart a process.
    if amount > 0 { add(edit unit.account, Entry { day, amount }) }
  })
}
