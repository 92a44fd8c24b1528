// Generates the CSV files that people keep by hand, for the tests of reading them.

// What someone might type in a column that's ignored.
pub table Memo | cell: Str                               | is_slip: Bool {
  blank        | ""                                      | false
  word         | "cash"                                  | false
  listed       | "\"check 7, A-1, 2027-01-03, cleared\"" | false
  call_log     | "\"2027-01-02, called\n2027-01-03, called, out\"" | true
  address      | "\"Ann Lee\nA-1\n5 Elm St, Apt 2, Northland\"" | true
  ditto        | "\""                                    | true
  opened       | "\"late"                                | true
  inches       | "box of 10\""                           | true
}

pub table LineEnd | text: Str  | is_slip: Bool {
  lf              | "\n"       | false
  cr_lf           | "\r\n"     | false
  cr              | "\r"       | true
  nothing         | ""         | true
  line_separator  | "\u{2028}" | true
}

type Column = Int where 0 <= it <= 3

// How a file with three columns and a memo is typed. The four are in the order of their `ranks`.
pub data Sheet { ranks: [Column; 4], memos: [Memo; 3], is_spaced: Bool, is_cr_lf: Bool }

pub fn Sheet.line(self, cells: [Text]) -> Text {
  order: List<Int> = [0, 1, 2, 3]
  order
    .sorted_by(at => @ranks[at])
    .map(at => if @is_spaced and at < 3 { " {cells[at]} " } else { cells[at] })
    .join(",")
}

// Gives the header and each of up to three rows a memo. The header's line ends as the rows' do,
// unless `header_end` is given.
pub fn Sheet.text(self, header: [Text], rows: [List<Text>], header_end: LineEnd? = none) -> Text {
  row_end: LineEnd = if @is_cr_lf { :cr_lf } else { :lf }
  var text = @line(header + ["memo"]) + (header_end else row_end).text
  for at, row in rows {
    text.add(@line(row + [Text(@memos[at].cell)]) + row_end.text)
  }

  text
}

pub fn Sheet.has_slip(self, row_count: Int) -> Bool {
  @memos[..row_count].any(memo => memo.is_slip)
}
