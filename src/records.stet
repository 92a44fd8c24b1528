// Reads a facility's four CSV files. Any row that's wrong fails the whole read, since the row that
// would be skipped might be a payment.
import csv
import time
import unicode
import ./account { Account, Entry }
import ./calendar { Day, date_of }
import ./money { Money, has_three_decimals }
import ./records/layout { Layout, OptionalColumn }
import ./records/rows { BadRow, each_row }
import ./rules { NoticeName }
import ./schedule { Sending }
import ./unit { Unit }

// The text of each file.
pub data Files { units: Text, charges: Text, payments: Text, notices: Text }

data UnitRow { unit: Text, jurisdiction: Text, tenant_since: time.Date?, hold: Text? }
data AmountRow { unit: Text, date: time.Date, amount: Text }
data AmountCell { amount: Money }
data NoticeRow { unit: Text, date: time.Date, notice: Text }

UnitRow is csv.Csv { tenant_since as "tenant since" }
AmountRow is csv.Csv
AmountCell is csv.Csv
NoticeRow is csv.Csv

const units_layout = Layout {
  file: "units.csv",
  columns: ["unit", "jurisdiction"],
  optional_columns: [
    OptionalColumn { name: "hold", near_names: ["hold", "holds"] },
    OptionalColumn { name: "tenant since", near_names: ["tenant since"] },
  ],
  is_dated: false,
}

const charges_layout = Layout {
  file: "charges.csv",
  columns: ["unit", "date", "amount"],
  is_dated: true,
}

const payments_layout = Layout { ..charges_layout, file: "payments.csv" }

const notices_layout = Layout {
  file: "notices.csv",
  columns: ["unit", "date", "notice"],
  is_dated: true,
}

// The units, by `unicode.name_key`.
type Units = Map<Text, Unit>

spec fn has_no_former_records(units: Units) -> Bool {
  every _, unit in units { unit.has_no_former_record() }
}

// Returns the units in the order that they're listed.
pub fn parse(files: Files) -> List<Unit> {
  // No former tenant's record is among a unit's.
  claim if succeeds {
    every unit in result { unit.has_no_former_record() }
  }

  var units = Map<Text, Unit>()
  each_row<UnitRow>(units_layout, files.units, (row, _) => {
    // A unit starts with no records, and each of the other files keeps this true.
    invariant has_no_former_records(units)

    key = unicode.name_key(row.unit)
    if key.is_empty() { fail BadRow { message: "the unit is blank" } }
    if units.has(key) {
      fail BadRow { message: "unit \"{row.unit}\" is listed twice" }
    }

    reason = unicode.trim(row.hold else "")
    units[key] = Unit {
      name: row.unit,
      jurisdiction: row.jurisdiction,
      tenant_since: row.tenant_since?.day_number(),
      hold: if reason.is_empty() { none } else { reason },
    }
  })

  each_entry(
    charges_layout,
    files.charges,
    edit units,
    (edit account, entry) => account.charges.push(entry),
  )
  each_entry(
    payments_layout,
    files.payments,
    edit units,
    (edit account, entry) => account.payments.push(entry),
  )
  each_row<NoticeRow>(notices_layout, files.notices, (row, _) => {
    invariant has_no_former_records(units)

    edit unit = units.get(unicode.name_key(row.unit)) else fail unknown_unit(row.unit)
    day = day_in_tenancy(unit, row.date)
    unit.notices.push(Sending { name: NoticeName(row.notice), day })
  })

  units.values()
}

fn unknown_unit(name: Str) -> BadRow { BadRow { message: "unit \"{name}\" isn't in units.csv" } }

// Fails if a row with this date is a former tenant's.
fn day_in_tenancy(unit: Unit, date: time.Date) -> Day {
  day = date.day_number()
  if unit.tenant_since is some(since) and day < since {
    fail BadRow { message: "the row is dated before its unit's \"tenant since\", {date_of(since)}" }
  }

  day
}

// It's inline so that the proof of `parse` can see what `add` does.
inline fn each_entry(layout: Layout, text: Str, edit units: Units, add: fn(edit Account, Entry)) {
  proved require has_no_former_records(units)

  // If the whole file can be added up, so can any part of an account.
  var total: Money = 0
  each_row<AmountRow>(layout, text, (row, reader) => {
    invariant has_no_former_records(units)

    edit unit = units.get(unicode.name_key(row.unit)) else fail unknown_unit(row.unit)
    day = day_in_tenancy(unit, row.date)
    amount = read_amount(row.amount, reader)
    total = total.checked_add(amount)
      else fail BadRow { message: "the amounts are too large to add up" }

    // A payment of nothing mustn't restart a process.
    if amount > 0 { add(edit unit.account, Entry { day, amount }) }
  })
}

// Reads the amount of the reader's row, which is `typed`. It fails if that may have had a mark
// after its thousands, as 1.200 and 1,200.00 do.
fn read_amount(typed: Str, reader: csv.Reader) -> Money {
  if has_three_decimals(typed) { fail unclear_amount("has three digits after its point") }
  if not typed.has('.') and ignored_cell_after_amount(reader) is some(cell) {
    (whole, decimals) = unicode.trim(cell).cut('.')
    if whole.size is 2 | 3 and is_digits(whole) and is_digits(decimals else "") {
      fail unclear_amount("seems to go on in the next column")
    }
  }

  amount = reader.decode<AmountCell>(csv.RecordOptions { trim_cells: true }).amount
  if amount < 0 { fail BadRow { message: "the amount is negative" } }
  amount
}

fn unclear_amount(problem: Str) -> BadRow {
  BadRow { message: "the amount {problem}, so write it as in 1200.00" }
}

fn ignored_cell_after_amount(reader: csv.Reader) -> Str? {
  next = 1 + try reader.names.find("amount")
  if try reader.names.get(next) is "unit" | "date" { return none }
  reader.row[next]
}

fn is_digits(text: Str) -> Bool { text.bytes.all(byte => byte.is_digit()) }
