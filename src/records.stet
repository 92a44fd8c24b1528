// Reads a facility's four CSV files. Any row that's wrong fails the whole read, since the row that
// would be skipped might be a payment.
import csv
import time
import unicode
import ./account { Account, Entry }
import ./calendar { Day, date_of }
import ./money { Money, has_three_decimals }
import ./rules { NoticeName }
import ./schedule { Sending }

pub data Unit {
  name: Text,
  jurisdiction: Text,
  tenant_since: Day? = none,  // the present tenant's first day, if units.csv gives it
  hold: Text? = none,         // the reason, if the unit is on hold
  account: Account = Account {},
  notices: List<Sending> = [],
}

spec fn Unit.has_no_former_record(self) -> Bool {
  first = @tenant_since else return true
  (every charge in @account.charges { charge.day >= first })
    and (every paid in @account.payments { paid.day >= first })
    and every sending in @notices { sending.day >= first }
}

// The text of each file.
pub data Files { units: Text, charges: Text, payments: Text, notices: Text }

pub data BadRecord { file: Text, message: Text }

data UnitRow { unit: Text, jurisdiction: Text, tenant_since: time.Date?, hold: Text? }
data AmountRow { unit: Text, date: time.Date, amount: Text }
data AmountCell { amount: Money }
data NoticeRow { unit: Text, date: time.Date, notice: Text }

UnitRow is csv.Csv { tenant_since as "tenant since" }
AmountRow is csv.Csv
AmountCell is csv.Csv
NoticeRow is csv.Csv

const optional_columns: [Str] = ["tenant since", "hold"]

type BadRow { message: Text }

// The units, by `unicode.name_key`.
type Units = Map<Text, Unit>

spec fn has_no_former_records(units: Units) -> Bool {
  every _, unit in units { unit.has_no_former_record() }
}

// Returns the units in the order that they're listed.
pub fn parse(files: Files) -> List<Unit> {
  // No former tenant's record is among a unit's.
  claim if succeeds {
    every unit in result { unit.has_no_former_record() }
  }

  var units = Map<Text, Unit>()
  each_row<UnitRow>("units.csv", files.units, Set(), (row, _) => {
    // A unit starts with no records, and each of the other files keeps this true.
    invariant has_no_former_records(units)

    key = unicode.name_key(row.unit)
    if key.is_empty() { fail BadRow { message: "the unit is blank" } }
    if units.has(key) {
      fail BadRow { message: "unit \"{row.unit}\" is listed twice" }
    }

    reason = unicode.trim(row.hold else "")
    units[key] = Unit {
      name: row.unit,
      jurisdiction: row.jurisdiction,
      tenant_since: row.tenant_since?.day_number(),
      hold: if reason.is_empty() { none } else { reason },
    }
  })

  each_entry(
    "charges.csv",
    files.charges,
    edit units,
    (edit account, entry) => account.charges.push(entry),
  )
  each_entry(
    "payments.csv",
    files.payments,
    edit units,
    (edit account, entry) => account.payments.push(entry),
  )
  each_row<NoticeRow>("notices.csv", files.notices, Set.of(units.keys()), (row, _) => {
    invariant has_no_former_records(units)

    edit unit = units.get(unicode.name_key(row.unit)) else fail unknown_unit(row.unit)
    day = day_in_tenancy(unit, row.date)
    unit.notices.push(Sending { name: NoticeName(row.notice), day })
  })

  units.values()
}

fn unknown_unit(name: Str) -> BadRow { BadRow { message: "unit \"{name}\" isn't in units.csv" } }

// Fails if a row with this date is a former tenant's.
fn day_in_tenancy(unit: Unit, date: time.Date) -> Day {
  day = date.day_number()
  if unit.tenant_since is some(since) and day < since {
    fail BadRow { message: "the row is dated before its unit's \"tenant since\", {date_of(since)}" }
  }

  day
}

// It's inline so that the proof of `parse` can see what `add` does.
inline fn each_entry(file: Str, text: Str, edit units: Units, add: fn(edit Account, Entry)) {
  proved require has_no_former_records(units)

  // If the whole file can be added up, so can any part of an account.
  var total: Money = 0
  each_row<AmountRow>(file, text, Set.of(units.keys()), (row, reader) => {
    invariant has_no_former_records(units)

    edit unit = units.get(unicode.name_key(row.unit)) else fail unknown_unit(row.unit)
    day = day_in_tenancy(unit, row.date)
    amount = read_amount(row.amount, reader)
    total = total.checked_add(amount)
      else fail BadRow { message: "the amounts are too large to add up" }

    // A payment of nothing mustn't restart a process.
    if amount > 0 { add(edit unit.account, Entry { day, amount }) }
  })
}

// Reads the amount of the reader's row, which is `typed`. It fails if that may have had a mark
// after its thousands, as 1.200 and 1,200.00 do.
fn read_amount(typed: Str, reader: csv.Reader) -> Money {
  if has_three_decimals(typed) { fail unclear_amount("has three digits after its point") }
  if not typed.has('.') and ignored_cell_after_amount(reader) is some(cell) {
    (whole, decimals) = unicode.trim(cell).cut('.')
    if whole.size is 2 | 3 and is_digits(whole) and is_digits(decimals else "") {
      fail unclear_amount("seems to go on in the next column")
    }
  }

  amount = reader.decode<AmountCell>(csv.RecordOptions { trim_cells: true }).amount
  if amount < 0 { fail BadRow { message: "the amount is negative" } }
  amount
}

fn unclear_amount(problem: Str) -> BadRow {
  BadRow { message: "the amount {problem}, so write it as in 1200.00" }
}

fn ignored_cell_after_amount(reader: csv.Reader) -> Str? {
  next = 1 + try reader.names.find("amount")
  if try reader.names.get(next) is "unit" | "date" { return none }
  reader.row[next]
}

fn is_digits(text: Str) -> Bool { text.bytes.all(byte => byte.is_digit()) }

// `unit_keys` has the units that a row may be about.
fn each_row<Row: csv.Csv + Owned>(
  file: Str,
  text: Str,
  unit_keys: Set<Text>,
  handle: fn(Row, csv.Reader) fails BadRow | csv.RecordError,
) {
  {
    var reader = csv.named_reader(text, ',')
    reader.rename_columns(name => name.trim().lower_ascii())

    // Without this, a file with one row and no header would pass as having no rows.
    columns = csv.column_names<Row>().filter(column => not optional_columns.has(column))
    if not columns.all(column => reader.names.has(column)) {
      fail BadRecord {
        file,
        message: "the first line has to name the columns {columns.join(", ")}",
      }
    }

    // A row that's added to a header with no line break would pass as more columns.
    if columns.has("date") and reader.names.any(name => is_date(name.last_bytes(10))) {
      fail BadRecord {
        file,
        message: "a column's name ends in a date, so a row seems to be on the header's line",
      }
    }

    while reader.next() {
      if reader.row.all(cell => cell.is_blank()) { continue }
      if reader.row.any(cell => hides_row(cell, unit_keys))
          or (columns.has("jurisdiction") and hides_tenant_since(reader.names, reader.row))
          or (columns.has("jurisdiction") and hides_hold(reader.names, reader.row)) {
        fail BadRecord {
          file,
          message: "a pair of quotes seems to hide another row in a cell, on line {reader.line}",
        }
      }

      row = reader.decode<Row>(csv.RecordOptions {
        trim_cells: true,
        allow_missing: optional_columns,
      })

      handle(row, reader) catch BadRow(bad) {
        fail BadRecord { file, message: "{bad.message}, on line {reader.line}" }
      }
    }
  } catch e {
    fail match e {
      BadRecord(bad) => bad
      csv.ParseError(bad) => BadRecord { file, message: "{bad}" }
      csv.RecordError(bad) => BadRecord { file, message: "{bad}" }
    }
  }
}

const cell_ends = ascii_set(",\n")

// Stray quotes in two rows, such as ditto marks, make one cell of all that's between them. That
// takes in a line break, a unit and a date, whatever the order of the columns.
fn hides_row(cell: Str, unit_keys: Set<Text>) -> Bool {
  if not cell.has('\n') { return false }

  parts = cell.split_in(cell_ends)
  parts.any(part => is_date(part.trim()))
    and parts.any(part => unit_keys.has(unicode.name_key(part)))
}

// In units.csv, such a cell between the two columns gives a unit another row's `tenant since`. Its
// own is then in the cell's first or last line, as far from the row's end or start as that column.
fn hides_tenant_since(names: [Text], row: [Text]) -> Bool {
  (some(unit_at), some(since_at)) =
    (names.find("unit"), names.find("tenant since")) else return false
  for at in min(unit_at, since_at)..max(unit_at, since_at) {
    (_, some(last_line)) = row[at].cut_last('\n') else continue

    // A line with too few commas to reach from this cell to there is no part of a row.
    if unit_at < since_at {
      cells = row[at].cut('\n').0.split(',').list()
      extra = cells.size - (names.size - at)
      if extra >= 0 and is_date(cells[extra + since_at - at].trim()) { return true }
    } else {
      cells = last_line.split(',').list()
      if cells.size > at and is_date(cells[since_at].trim()) { return true }
    }
  }

  false
}

// Likewise, such a cell between `unit` and `hold` gives a unit another row's hold. Any text could
// be a hold, so a hidden row is told from an address by a ditto mark or by its jurisdiction.
fn hides_hold(names: [Text], row: [Text]) -> Bool {
  (some(unit_at), some(hold_at), some(jurisdiction_at)) =
    (names.find("unit"), names.find("hold"), names.find("jurisdiction")) else return false
  for at in min(unit_at, hold_at) + 1..max(unit_at, hold_at) {
    (_, some(last_line)) = row[at].cut_last('\n') else continue

    // The cell's first line would be the end of one row, and its last line the start of another.
    row_end = row[at].cut('\n').0.split(',').list()
    row_start = last_line.split(',').list()
    if row_end.size < names.size - at or row_start.size <= at { continue }

    hidden = row_start[..at] + row_end.last_items(names.size - at)
    is_row = row_end[0].is_blank()
      or row_start[at].is_blank()
      or hidden[jurisdiction_at].trim() == row[jurisdiction_at].trim()
    if is_row and hidden[hold_at].trim() != row[hold_at].trim() { return true }
  }

  false
}

fn is_date(text: Str) -> Bool { time.Date.parse(text) is not none }
