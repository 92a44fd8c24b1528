// The tests of quotes, headers and amounts are in records/, and share the helpers that come first.
import ./helpers { entry, sending }
import ./records/sheet { LineEnd, Sheet }

pub fn sample() -> Files {
  Files {
    units: "\u{feff}Unit, Tenant, Jurisdiction\r\nB-2,\"Lee, Ann\",north\r\nA-1,,\r\n,,\r\n",
    charges: "amount,unit,date\n100,B-2,2027-01-01\n12.5, b-2 ,2026-12-01\n",
    payments: "unit,date,amount\nA-1,2027-01-03,0.01\nB-2,2027-01-04,0.00\n",
    notices: "unit,date,notice\nB-2,2027-01-05,Late notice\n",
  }
}

pub fn only_units(units: Str) -> Files {
  no_amounts = "unit,date,amount"
  Files { units, charges: no_amounts, payments: no_amounts, notices: "unit,date,notice" }
}

// `cells` has an amount and a memo.
pub fn payment_of(cells: Str) -> Files {
  Files { ..sample(), payments: "unit,date, Amount ,memo\nA-1,2027-01-05,{cells}\n" }
}

pub fn problem(files: Files) -> Text {
  _ = parse(files) catch e { return "{e.file}: {e.message}" }
  "none"
}

pub const three_decimals = "the amount has three digits after its point, so write it as in 1200.00"

// Each list, with three of its columns and two rows.
pub table Listing | header: Str              | first: Str              | second: Str {
  units           | "unit,jurisdiction,hold" | "A-1,north,dispute"     | "B-2,south,"
  charges         | "unit,date,amount"       | "A-1,2027-01-04,5.00"   | "B-2,2027-01-05,7.00"
  payments        | "date,unit,amount"       | "2027-01-04,A-1,5.00"   | "2027-01-05,B-2,7.00"
  notices         | "unit,date,notice"       | "A-1,2027-01-04,Notice" | "B-2,2027-01-05,Notice"
}

// Returns files in which this list is `text`, and the others have no records.
pub fn Listing.with_text(self, text: Str) -> Files {
  empty = only_units("unit,jurisdiction\nA-1,north\nB-2,south\n")
  match self {
    :units => Files { ..empty, units: text }
    :charges => Files { ..empty, charges: text }
    :payments => Files { ..empty, payments: text }
    :notices => Files { ..empty, notices: text }
  }
}

pub fn Listing.row_count(self, units: [Unit]) -> Int {
  units.sum(unit => match self {
    :units => 1
    :charges => unit.account.charges.size
    :payments => unit.account.payments.size
    :notices => unit.notices.size
  })
}

// Rows

test "each row goes to its unit, as a spreadsheet might have saved it" {
  expect parse(sample()) == [
    Unit {
      name: "B-2",
      jurisdiction: "north",
      account: Account { charges: [entry("2027-01-01", 100), entry("2026-12-01", 12.50)] },
      notices: [sending("2027-01-05", "Late notice")],
    },
    Unit {
      name: "A-1",
      jurisdiction: "",
      account: Account { payments: [entry("2027-01-03", 0.01)] },
    },
  ]
}

test "each unit is listed once, and each notice names one" {
  expect problem(Files { ..sample(), units: "unit,jurisdiction\nA-1,north\na-1,south" })
    == "units.csv: unit \"a-1\" is listed twice, on line 3"
  expect problem(Files { ..sample(), units: "unit,jurisdiction\n,north" })
    == "units.csv: the unit is blank, on line 2"
  expect problem(Files { ..sample(), notices: "unit,date,notice\nC-3,2027-01-01,Late notice" })
    == "notices.csv: unit \"C-3\" isn't in units.csv, on line 2"
}

test "two payments that look alike both count, even after a blank row" {
  payments = "unit,date,amount\nA-1,2027-01-03,5\n\n,,\nA-1,2027-01-03,5"
  expect parse(Files { ..sample(), payments })[1].account.payments
    == [entry("2027-01-03", 5), entry("2027-01-03", 5)]
}

test "a payment that can't be read or placed is never skipped" {
  (row, message) = each(
    ("C-3,2027-01-01,5", "unit \"C-3\" isn't in units.csv, on line 4"),
    ("A-1,2027-01-01,-5", "the amount is negative, on line 4"),
    ("A-1,2027-01-01,92233720368547758.07", "the amounts are too large to add up, on line 4"),
    ("A-1,2027-01-01,1,200.00", "a row has a different number of cells than the header, on line 4"),
    ("A-1,2027-01-01,5.005", "{three_decimals}, on line 4"),
    ("A-1,2027-01-01,5.0005", "amount: must be a number with at most 2 decimal places, on line 4"),
    ("A-1,2027-01-01,1.2e3", "amount: must be a number with at most 2 decimal places, on line 4"),
    (
      "A-1,2027-01-01,",
      "amount: is empty, but must be a number with at most 2 decimal places, on line 4",
    ),
    ("A-1,2027-02-29,5", "date: must be a date, such as 2026-01-02, on line 4"),
  )
  expect problem(Files { ..sample(), payments: sample().payments + row })
    == "payments.csv: {message}"
}

test "a payment can't be lost in the row or the column before it" {
  (payments, message) = each(
    ("unit,date,amount,memo\rA-1,2027-01-01,5,x\r", "a CR isn't followed by an LF, on line 1"),
    (
      "unit,date,amount,memo\nA-1,2027-01-01,5,\"x\nA-1,2027-01-02,5,x",
      "a cell has a line break, on line 2",
    ),
    ("unit,date,amount,memo\nA-1,2027-01-01,5,\"x", "a quote isn't closed, on line 2"),
    ("unit,date,amount,Amount\nA-1,2027-01-01,0,5", "two columns have the same name, on line 1"),
    ("unit,date,amount\n,2027-01-01,5", "unit \"\" isn't in units.csv, on line 2"),
  )
  expect problem(Files { ..sample(), payments }).starts_with("payments.csv: {message}")
}

type RowCount = Int where 0 <= it <= 3

test "every payment that was typed is read, or else the file has a slip and is refused" (
  sheet: Sheet,
  count: RowCount,
  header_end: LineEnd?,
) {
  rows: List<List<Text>> = List.filled_by(count, at => ["b-2", "2027-01-0{at + 1}", "{at + 1}"])
  payments = sheet.text(["unit", "date", "amount"], rows, header_end)
  units = parse(Files { ..sample(), payments }) catch _ {
    expect sheet.has_slip(count) or (header_end?.is_slip else false)
    return
  }

  expect units[0].account.payments
    == List.filled_by(count, at => entry("2027-01-0{at + 1}", Money.units(100 * (at + 1))))
}

// The column `tenant since`

test "a unit's tenant since is a date or blank, and its column isn't asked for" {
  header = "unit,jurisdiction,tenant since\nB-2,north, \n"
  expect problem(Files { ..sample(), units: "{header}A-1,north," }) == "none"

  cell = each("2027-02-29", "1/1/2027", "none", "null", "-", "2027-01-01 noon")
  expect problem(Files { ..sample(), units: "{header}A-1,north,{cell}" })
    == "units.csv: tenant since: must be a date, such as 2026-01-02, on line 3"
  expect problem(Files { ..sample(), units: "unit,tenant since\n" })
    == "units.csv: the first line has to name the columns unit, jurisdiction"
}

test "a former tenant's row is named as one, whatever its amount" {
  units = "unit,jurisdiction,tenant since\nA-1,north,2027-01-06\nB-2,north,\n"
  expect problem(Files { ..payment_of(each("1.200,", "1,200.00", "-5,", "5.005,", ",")), units })
    == "payments.csv: the row is dated before its unit's \"tenant since\", 2027-01-06, on line 2"
}

// Days around a New Year, in order.
const near_days: List<Text> = ["2025-12-31", "2026-12-30", "2026-12-31", "2027-01-01", "2027-01-02"]

type NearDay = Int where 0 <= it <= 4
type UnitNumber = Int where 0 <= it <= 1

table RowKind  | file: Str      | last_cell: Str {
  charge       | "charges.csv"  | "120.00"
  zero_charge  | "charges.csv"  | "0.00"
  payment      | "payments.csv" | "5"
  zero_payment | "payments.csv" | "0"
  notice       | "notices.csv"  | "Late notice"
}

data DatedRow { kind: RowKind, unit: UnitNumber, day: NearDay }

fn dated_rows(rows: [DatedRow], file: Str) -> Text {
  rows
    .filter(row => row.kind.file == file)
    .map(row => "u{row.unit},{near_days[row.day]},{row.kind.last_cell}\n")
    .join("")
}

test "files are read exactly when every row is the present tenant's, and then none is lost" (
  since: [NearDay?; 2],
  drawn_rows: [DatedRow; 3],
  count: RowCount,
) {
  rows = drawn_rows[..count]
  undated = Files {
    units: "unit,jurisdiction\nU0,north\nU1,north\n",
    charges: "unit,date,amount\n{dated_rows(rows, "charges.csv")}",
    payments: "unit,date,amount\n{dated_rows(rows, "payments.csv")}",
    notices: "unit,date,notice\n{dated_rows(rows, "notices.csv")}",
  }

  cells = since.map(day => if day is some(at) { near_days[at] } else { "" })
  files = Files {
    ..undated,
    units: "unit, Tenant Since,jurisdiction\nU0, {cells[0]},north\nU1,{cells[1]},north\n",
  }

  for file in ["charges.csv", "payments.csv", "notices.csv"] {
    for at, row in rows.filter(each => each.kind.file == file) {
      if since[row.unit] is some(first) and row.day < first {
        expect problem(files).starts_with("{file}: ")
        expect problem(files).ends_with("{near_days[first]}, on line {at + 2}")
        return
      }
    }
  }

  expect parse(files).map(unit => (unit.account, unit.notices))
    == parse(undated).map(unit => (unit.account, unit.notices))
}

// The column `hold`

fn holds_with(cell: Str) -> List<Text?> {
  units = "unit, Hold ,jurisdiction\nA-1,{cell},north\nB-2,,north\n"
  parse(Files { ..sample(), units }).map(unit => unit.hold)
}

test "any text is the reason for a hold, without the spaces around it" {
  reason = each("bankruptcy stay", "no", "none", "null", "false", "0", "-", "2020-01-01")
  space = each("", "  ", "\t", "\u{a0}")
  expect holds_with("{space}{reason}{space}") == [Text(reason), none]
}

test "a blank cell is no hold" {
  expect holds_with(each("", "  ", "\t", "\u{a0}", "\"\"")) == [none, none]
}

// Both optional columns

test "each unit that's read has the tenant since or the hold that was typed for it" (
  sheet: Sheet,
  is_held: [Bool; 3],
) {
  holds = List.filled_by(3, at => if is_held[at] { "case {at}" } else { "" })
  (column, cells) = each(("tenant since", near_days), ("hold", holds))
  rows: List<List<Text>> = List.filled_by(3, at => ["U{at}", "north", cells[at]])
  units = parse(only_units(sheet.text(["unit", "jurisdiction", column], rows))) catch _ {
    expect sheet.has_slip(3)
    return
  }

  expect units.size == 3
  for at, unit in units {
    found = if column == "hold" {
      unit.hold
    } else {
      unit.tenant_since.map(day => "{date_of(day)}")
    }

    expect unit.name == "U{at}" and (found else "") == cells[at]
  }
}
