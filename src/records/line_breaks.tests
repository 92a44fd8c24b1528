import csv
import ../records { Files, Listing, parse, payment_of, problem, sample }

const one_line_advice = "Check for stray quotes, and keep each cell on one line"

fn line_break_in(file: Str, line: Int) -> Text {
  "{file}: a cell has a line break, on line {line}. {one_line_advice}"
}

test "a payment or a notice between two ditto marks is a line break in a cell" {
  payments = "unit,date,amount,memo\nB-2,2027-01-02,5,\"\nB-2,2027-01-05,440,\"\n"
  expect problem(Files { ..sample(), payments }) == line_break_in("payments.csv", 2)

  notices = "unit,via,date,notice\nA-1,\",2027-01-02,Late notice\nB-2,\",2027-01-05,Late notice\n"
  expect problem(Files { ..sample(), notices }) == line_break_in("notices.csv", 2)
}

test "so is a tenant since or a hold between two ditto marks" {
  // A-2 has no rows, so nothing else would show that it's gone.
  units = each(
    "unit,tenant,jurisdiction,tenant since\nA-1,,,\nB-2,\",north,2027-01-01\nA-2,\",north,\n",
    "unit,tenant,jurisdiction,hold\nA-1,,,\nB-2,\",north,dispute\nA-2,\",south,\n",
    "unit,tenant,jurisdiction,hold\nA-1,,,\nB-2,\",north,\nA-2,\",north,dispute\n",
    "hold,jurisdiction,tenant,unit\n,,,A-1\n,north,\",A-2\ndispute,north,\",B-2\n",
  )
  expect problem(Files { ..sample(), units }) == line_break_in("units.csv", 3)
}

test "a memo, an address or a hold of several lines is refused, even if it's blank" {
  address = "\"5 Elm St, Apt 2\nSpringfield, IL, 62704\""
  units = each(
    "unit,memo,tenant since,jurisdiction\nA-1,\"2027-01-02, called\nout\",2026-12-01,\nB-2,,,",
    "tenant since,memo,unit,jurisdiction\n2026-12-01,\"called on\n2027-01-02\",A-1,\n,,B-2,",
    "unit,jurisdiction,address,hold\nA-1,north,{address},\nB-2,north,{address},dispute\n",
    "unit,jurisdiction,hold\nA-1,north,\"Chapter 7\rCase 26-1234\"\nB-2,north,\n",
    "unit,hold,jurisdiction\n{each("A-1", "")},\" \r\n\",\nB-2,,north\n",
  )
  expect problem(Files { ..sample(), units }) == line_break_in("units.csv", 2)
}

test "a line break is what's reported, whatever else is wrong with its row" {
  row = each(
    "C-3,2027-1-5,-5,\"a\nb\"",
    "A-1,\"a\nb\"",
    "A-1,2027-01-05,5,x,y,\"a\nb\"",
    "A-1,2027-01-05,5,\"a\nA-1,2027-01-06,5,\"b",
    "A-1,2027-01-05,5\",\"a\nb\"",
    "A-1,2027-01-05,\"5\"0,\"a\nb\"",
    "A-1,2027-01-05,5,\"a \"\"b\"\"\n",
  )
  expect problem(Files { ..sample(), payments: "unit,date,amount,memo\n\n{row}" })
    == line_break_in("payments.csv", 3)
  expect problem(Files { ..sample(), payments: "unit,unit,\"a\nb\"\n" })
    == line_break_in("payments.csv", 1)
}

test "a CR outside quotes gets the same advice" {
  expect problem(payment_of(each("5,a\rb", "5\r,", "5,\"a\"\r\r")))
    == "payments.csv: a CR isn't followed by an LF, on line 2. {one_line_advice}"
}

// Returns the line with a ditto mark in place of each choice of its cells.
fn with_dittos(line: Str) -> List<Text> {
  (first, some(rest)) = line.cut(',') else return [line, "\""]
  with_dittos(rest).flat_map(end => [first, "\""].map(cell => "{cell},{end}"))
}

test "wherever there are ditto marks, each line is read as its own row, or the run stops" {
  listing = each(Listing.all)
  for names in with_dittos("via,memo") {
    for first in with_dittos("{listing.first},x,y") {
      for second in with_dittos("{listing.second},x,y") {
        text = "{listing.header},{names}\n{first}\n{second}\n"
        units = parse(listing.with_text(text)) catch _ {
          expect text.has('"')
          continue
        }

        expect (text, listing.row_count(units)) == (text, 2)
      }
    }
  }
}

// Returns every text of up to `count` pieces.
fn texts_of(pieces: [Str], count: Int) -> List<Text> {
  if count == 0 { return [""] }
  [Text("")] + texts_of(pieces, count - 1).flat_map(rest => pieces.map(piece => "{piece}{rest}"))
}

// Returns the line of the first row that has a line break in a cell, as any CSV reader sees it.
fn first_row_of_several_lines(text: Str) -> Int? {
  var reader = csv.reader(text, ',')
  while reader.next() {
    if reader.row.any(cell => cell.has('\n') or cell.has('\r')) { return reader.line }
  }

  none
}

test "a list is refused for a line break exactly when a cell or a column's name has one" {
  listing = each(Listing.all)
  (before, after) = each(
    (Text("\u{feff}"), ",{listing.header}\nx,{listing.first}\n"),
    ("{listing.header},memo\r\n\n{listing.first},", Text("")),
    ("memo,{listing.header}\n", ",{listing.first}\n"),
  )
  for typed in texts_of(["\"", ",", "\n", "\r", " "], 6) {
    text = "{before}{typed}{after}"
    found = problem(listing.with_text(text))
    broken = first_row_of_several_lines(text) catch _ {
      expect found != "none"
      continue
    }

    if broken is some(line) {
      expect (text, found) == (text, line_break_in("{listing.name}.csv", line))
    } else {
      expect not found.contains(one_line_advice)
    }
  }
}
