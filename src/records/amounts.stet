// Reads the amount of a charge or a payment.
import csv
import unicode
import ../money { Money, has_three_decimals }
import ./layout { Layout }
import ./rows { BadRow }

data AmountCell { amount: Money }

AmountCell is csv.Csv

// What `trim_cells` drops from around a cell.
const padding = ascii_set(" \t")

// Reads the amount of the reader's row. It fails if that may have had a mark after its thousands,
// as 1.200 and 1,200.00 do, which only the cells as they were typed can show.
pub fn read_amount(layout: Layout, reader: csv.Reader) -> Money {
  column = reader.names.find("amount") else panic("the layout requires an amount")
  typed = reader.row[column].trim_chars(padding)
  if has_three_decimals(typed) { fail unclear_amount("has three digits after its point") }
  if not typed.has('.')
      and ignored_cell(layout, reader, column + 1) is some(next)
      and could_follow_a_comma(next) {
    fail unclear_amount("seems to go on in the next column")
  }

  amount = reader.decode<AmountCell>(csv.RecordOptions { trim_cells: true }).amount
  if amount < 0 { fail BadRow { message: "the amount is negative" } }
  amount
}

fn unclear_amount(problem: Str) -> BadRow {
  BadRow { message: "the amount {problem}, so write it as in 1200.00" }
}

fn ignored_cell(layout: Layout, reader: csv.Reader, column: Int) -> Str? {
  if layout.columns.has(try reader.names.get(column)) { return none }
  reader.row[column]
}

// Whether a cell could be the rest of an amount such as 1,200.00 or 12,50.
fn could_follow_a_comma(cell: Str) -> Bool {
  (whole, decimals) = unicode.trim(cell).cut('.')
  whole.size is 2 | 3 and is_digits(whole) and is_digits(decimals else "")
}

fn is_digits(text: Str) -> Bool { text.bytes.all(byte => byte.is_digit()) }
