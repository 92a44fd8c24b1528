// Reads the rows of a CSV file, and gives any fault with the file's name.
import csv
import ./layout { Layout }
import ./line_breaks

pub data BadRecord { file: Text, message: Text }

// What's wrong with one row. `each_row` adds the file and the line.
pub data BadRow { message: Text }

// Calls `handle` with each row that isn't blank, and with the reader, which is at that row.
pub fn each_row<Row: csv.Csv + Owned>(
  layout: Layout,
  text: Str,
  handle: fn(Row, csv.Reader) fails BadRow | csv.RecordError,
) {
  file = layout.file
  if line_breaks.first_problem(text) is some(message) { fail BadRecord { file, message } }

  {
    var reader = csv.named_reader(text, ',')
    typed_names = reader.names
    reader.rename_columns(name => name.trim().lower_ascii())
    if layout.header_problem(typed_names, reader.names) is some(message) {
      fail BadRecord { file, message }
    }

    allow_missing = layout.optional_columns.map(column => column.name[..])
    while reader.next() {
      if reader.row.all(cell => cell.is_blank()) { continue }

      row = reader.decode<Row>(csv.RecordOptions { trim_cells: true, allow_missing })
      handle(row, reader) catch BadRow(bad) {
        fail BadRecord { file, message: "{bad.message}, on line {reader.line}" }
      }
    }
  } catch e {
    fail match e {
      BadRecord(bad) => bad
      csv.ParseError(bad) => BadRecord { file, message: "{bad}" }
      csv.RecordError(bad) => BadRecord { file, message: "{bad}" }
    }
  }
}
