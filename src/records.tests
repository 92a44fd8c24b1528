import ./helpers { entry, on, sending }

pub fn sample() -> Files {
  Files {
    units: "\u{feff}Unit, Tenant, Jurisdiction\r\nB-2,\"Lee, Ann\",north\r\nA-1,,\r\n,,\r\n",
    charges: "amount,unit,date\n100,B-2,2027-01-01\n12.5, b-2 ,2026-12-01\n",
    payments: "unit,date,amount\nA-1,2027-01-03,0.01\nB-2,2027-01-04,0.00\n",
    notices: "unit,date,notice\nB-2,2027-01-05,Late notice\n",
  }
}

pub fn problem(files: Files) -> Text {
  _ = parse(files) catch e { return "{e.file}: {e.message}" }
  "none"
}

test "each row goes to its unit, as a spreadsheet might have saved it" {
  expect parse(sample()) == [
    Unit {
      name: "B-2",
      jurisdiction: "north",
      account: Account { charges: [entry("2027-01-01", 100), entry("2026-12-01", 12.50)] },
      notices: [sending("2027-01-05", "Late notice")],
    },
    Unit {
      name: "A-1",
      jurisdiction: "",
      account: Account { payments: [entry("2027-01-03", 0.01)] },
    },
  ]
}

pub const three_decimals = "the amount has three digits after its point, so write it as in 1200.00"

test "a payment that can't be read or placed is never skipped" {
  (row, message) = each(
    ("C-3,2027-01-01,5", "unit \"C-3\" isn't in units.csv, on line 4"),
    ("A-1,2027-01-01,-5", "the amount is negative, on line 4"),
    ("A-1,2027-01-01,92233720368547758.07", "the amounts are too large to add up, on line 4"),
    ("A-1,2027-01-01,1,200.00", "a row has a different number of cells than the header, on line 4"),
    ("A-1,2027-01-01,5.005", "{three_decimals}, on line 4"),
    ("A-1,2027-01-01,5.0005", "amount: must be a number with at most 2 decimal places, on line 4"),
    ("A-1,2027-01-01,1.2e3", "amount: must be a number with at most 2 decimal places, on line 4"),
    (
      "A-1,2027-01-01,",
      "amount: is empty, but must be a number with at most 2 decimal places, on line 4",
    ),
    ("A-1,2027-02-29,5", "date: must be a date, such as 2026-01-02, on line 4"),
  )
  expect problem(Files { ..sample(), payments: sample().payments + row })
    == "payments.csv: {message}"
}

test "each unit is listed once, and each notice names one" {
  expect problem(Files { ..sample(), units: "unit,jurisdiction\nA-1,north\na-1,south" })
    == "units.csv: unit \"a-1\" is listed twice, on line 3"
  expect problem(Files { ..sample(), units: "unit,jurisdiction\n,north" })
    == "units.csv: the unit is blank, on line 2"
  expect problem(Files { ..sample(), notices: "unit,date,notice\nC-3,2027-01-01,Late notice" })
    == "notices.csv: unit \"C-3\" isn't in units.csv, on line 2"
}

test "a payment can't be lost in the row or the column before it" {
  (payments, message) = each(
    ("unit,date,amount,memo\rA-1,2027-01-01,5,x\r", "a CR isn't followed by an LF, on line 1"),
    (
      "unit,date,amount,memo\nA-1,2027-01-01,5,\"x\nA-1,2027-01-02,5,x",
      "a cell has a line break, on line 2",
    ),
    ("unit,date,amount,memo\nA-1,2027-01-01,5,\"x", "a quote isn't closed, on line 2"),
    ("unit,date,amount,Amount\nA-1,2027-01-01,0,5", "two columns have the same name, on line 1"),
    ("unit,date,amount\n,2027-01-01,5", "unit \"\" isn't in units.csv, on line 2"),
  )
  expect problem(Files { ..sample(), payments }).starts_with("payments.csv: {message}")
}

test "two payments that look alike both count, even after a blank row" {
  payments = "unit,date,amount\nA-1,2027-01-03,5\n\n,,\nA-1,2027-01-03,5"
  expect parse(Files { ..sample(), payments })[1].account.payments
    == [entry("2027-01-03", 5), entry("2027-01-03", 5)]
}

// What someone might type in a column that's ignored.
pub table Memo | cell: Str                               | is_slip: Bool {
  blank        | ""                                      | false
  word         | "cash"                                  | false
  listed       | "\"check 7, A-1, 2027-01-03, cleared\"" | false
  call_log     | "\"2027-01-02, called\n2027-01-03, called, out\"" | true
  address      | "\"Ann Lee\nA-1\n5 Elm St, Apt 2, Northland\"" | true
  ditto        | "\""                                    | true
  opened       | "\"late"                                | true
  inches       | "box of 10\""                           | true
}

pub table LineEnd | text: Str  | is_slip: Bool {
  lf              | "\n"       | false
  cr_lf           | "\r\n"     | false
  cr              | "\r"       | true
  nothing         | ""         | true
  line_separator  | "\u{2028}" | true
}

type Column = Int where 0 <= it <= 3
type RowCount = Int where 0 <= it <= 3

// A payments.csv that's kept by hand. The columns are in the order of their `ranks`.
pub data Sheet {
  ranks: [Column; 4],
  memos: [Memo; 3],
  count: RowCount,
  is_spaced: Bool,
  is_cr_lf: Bool,
  header_end: LineEnd?,  // if it differs from the rows'
}

pub fn Sheet.line(self, cells: [Text]) -> Text {
  order: List<Int> = [0, 1, 2, 3]
  order
    .sorted_by(at => @ranks[at])
    .map(at => if @is_spaced and at < 3 { " {cells[at]} " } else { cells[at] })
    .join(",")
}

fn Sheet.text(self) -> Text {
  row_end: LineEnd = if @is_cr_lf { :cr_lf } else { :lf }
  var text = @line(["unit", "date", "amount", "memo"]) + (@header_end else row_end).text
  for at, memo in @memos[..@count] {
    text.add(@line(["b-2", "2027-01-0{at + 1}", "{at + 1}", Text(memo.cell)]) + row_end.text)
  }

  text
}

test "every payment that was typed is read, or else the file has a slip and is refused" (
  sheet: Sheet,
) {
  units = parse(Files { ..sample(), payments: sheet.text() }) catch _ {
    expect sheet.memos[..sheet.count].any(memo => memo.is_slip)
      or (sheet.header_end?.is_slip else false)
    return
  }

  expect units[0].account.payments
    == List.filled_by(sheet.count, at => entry("2027-01-0{at + 1}", Money.units(100 * (at + 1))))
}

test "a unit's tenant since is a date or blank, and its column isn't asked for" {
  header = "unit,jurisdiction,tenant since\nB-2,north, \n"
  expect problem(Files { ..sample(), units: "{header}A-1,north," }) == "none"

  cell = each("2027-02-29", "1/1/2027", "none", "null", "-", "2027-01-01 noon")
  expect problem(Files { ..sample(), units: "{header}A-1,north,{cell}" })
    == "units.csv: tenant since: must be a date, such as 2026-01-02, on line 3"
  expect problem(Files { ..sample(), units: "unit,tenant since\n" })
    == "units.csv: the first line has to name the columns unit, jurisdiction"
}

// Days around a New Year, in order.
const near_days: List<Text> = ["2025-12-31", "2026-12-30", "2026-12-31", "2027-01-01", "2027-01-02"]

type NearDay = Int where 0 <= it <= 4
type UnitNumber = Int where 0 <= it <= 1

table RowKind  | file: Str      | last_cell: Str {
  charge       | "charges.csv"  | "120.00"
  zero_charge  | "charges.csv"  | "0.00"
  payment      | "payments.csv" | "5"
  zero_payment | "payments.csv" | "0"
  notice       | "notices.csv"  | "Late notice"
}

data DatedRow { kind: RowKind, unit: UnitNumber, day: NearDay }

fn dated_rows(rows: [DatedRow], file: Str) -> Text {
  rows
    .filter(row => row.kind.file == file)
    .map(row => "u{row.unit},{near_days[row.day]},{row.kind.last_cell}\n")
    .join("")
}

test "files are read exactly when every row is the present tenant's, and then none is lost" (
  since: [NearDay?; 2],
  drawn_rows: [DatedRow; 3],
  count: RowCount,
) {
  rows = drawn_rows[..count]
  undated = Files {
    units: "unit,jurisdiction\nU0,north\nU1,north\n",
    charges: "unit,date,amount\n{dated_rows(rows, "charges.csv")}",
    payments: "unit,date,amount\n{dated_rows(rows, "payments.csv")}",
    notices: "unit,date,notice\n{dated_rows(rows, "notices.csv")}",
  }

  cells = since.map(day => if day is some(at) { near_days[at] } else { "" })
  files = Files {
    ..undated,
    units: "unit, Tenant Since,jurisdiction\nU0, {cells[0]},north\nU1,{cells[1]},north\n",
  }

  for file in ["charges.csv", "payments.csv", "notices.csv"] {
    for at, row in rows.filter(each => each.kind.file == file) {
      if since[row.unit] is some(first) and row.day < first {
        expect problem(files).starts_with("{file}: ")
        expect problem(files).ends_with("{near_days[first]}, on line {at + 2}")
        return
      }
    }
  }

  expect parse(files).map(unit => (unit.account, unit.notices))
    == parse(undated).map(unit => (unit.account, unit.notices))
}

pub fn only_units(units: Str) -> Files {
  no_amounts = "unit,date,amount"
  Files { units, charges: no_amounts, payments: no_amounts, notices: "unit,date,notice" }
}

test "each unit that's read has the tenant since that was typed for it" (sheet: Sheet) {
  row_end = if sheet.is_cr_lf { "\r\n" } else { "\n" }
  var text = sheet.line(["unit", "jurisdiction", "tenant since", "memo"]) + row_end
  for at, memo in sheet.memos {
    text.add(sheet.line(["U{at}", "north", near_days[at], Text(memo.cell)]) + row_end)
  }

  units = parse(only_units(text)) catch _ {
    expect sheet.memos.any(memo => memo.is_slip)
    return
  }

  expect units.size == 3
  for at, unit in units {
    expect unit.name == "U{at}" and unit.tenant_since == on(near_days[at])
  }
}

// `cells` has an amount and a memo.
pub fn payment_of(cells: Str) -> Files {
  Files { ..sample(), payments: "unit,date, Amount ,memo\nA-1,2027-01-05,{cells}\n" }
}

test "a former tenant's row is named as one, whatever its amount" {
  units = "unit,jurisdiction,tenant since\nA-1,north,2027-01-06\nB-2,north,\n"
  expect problem(Files { ..payment_of(each("1.200,", "1,200.00", "-5,", "5.005,", ",")), units })
    == "payments.csv: the row is dated before its unit's \"tenant since\", 2027-01-06, on line 2"
}

fn holds_with(cell: Str) -> List<Text?> {
  units = "unit, Hold ,jurisdiction\nA-1,{cell},north\nB-2,,north\n"
  parse(Files { ..sample(), units }).map(unit => unit.hold)
}

test "any text is the reason for a hold, without the spaces around it" {
  reason = each("bankruptcy stay", "no", "none", "null", "false", "0", "-", "2020-01-01")
  space = each("", "  ", "\t", "\u{a0}")
  expect holds_with("{space}{reason}{space}") == [Text(reason), none]
}

test "a blank cell is no hold" {
  expect holds_with(each("", "  ", "\t", "\u{a0}", "\"\"")) == [none, none]
}

test "each unit that's read has the hold that was typed for it" (sheet: Sheet, is_held: [Bool; 3]) {
  row_end = if sheet.is_cr_lf { "\r\n" } else { "\n" }
  var text = sheet.line(["unit", "jurisdiction", "hold", "memo"]) + row_end
  var typed = Map<Text, Text>()
  for at, memo in sheet.memos {
    hold: Text = if is_held[at] { "case {at}" } else { "" }
    text.add(sheet.line(["U{at}", "north", hold, Text(memo.cell)]) + row_end)
    typed["U{at}"] = hold
  }

  units = parse(only_units(text)) catch _ {
    expect sheet.memos.any(memo => memo.is_slip)
    return
  }

  expect units.size == 3
  for unit in units { expect typed.get(unit.name) == (unit.hold else "") }
}

// Each list, with three of its columns and two rows.
pub table Listing | header: Str              | first: Str              | second: Str {
  units           | "unit,jurisdiction,hold" | "A-1,north,dispute"     | "B-2,south,"
  charges         | "unit,date,amount"       | "A-1,2027-01-04,5.00"   | "B-2,2027-01-05,7.00"
  payments        | "date,unit,amount"       | "2027-01-04,A-1,5.00"   | "2027-01-05,B-2,7.00"
  notices         | "unit,date,notice"       | "A-1,2027-01-04,Notice" | "B-2,2027-01-05,Notice"
}

// Returns files in which this list is `text`, and the others have no records.
pub fn Listing.with_text(self, text: Str) -> Files {
  empty = only_units("unit,jurisdiction\nA-1,north\nB-2,south\n")
  match self {
    :units => Files { ..empty, units: text }
    :charges => Files { ..empty, charges: text }
    :payments => Files { ..empty, payments: text }
    :notices => Files { ..empty, notices: text }
  }
}

pub fn Listing.row_count(self, units: [Unit]) -> Int {
  units.sum(unit => match self {
    :units => 1
    :charges => unit.account.charges.size
    :payments => unit.account.payments.size
    :notices => unit.notices.size
  })
}
