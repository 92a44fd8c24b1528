// Checks that each row of a CSV file is one line. Stray quotes, such as ditto marks, make one cell
// of all the rows between them, and nothing tells that from an address.

// Where a byte leaves its cell. After a closing quote, another one makes the pair that stands for
// a quote.
type Place = cell_start | plain | quoted | after_quote

table place_after(place: Place, byte: u8) -> Place {
  :quoted                     | '"'         => :after_quote
  :quoted                     | _           => :quoted
  :cell_start or :after_quote | '"'         => :quoted
  _                           | ',' or '\n' => :cell_start
  _                           | _           => :plain
}

// Describes the first line break that doesn't end a row. This looks at the text itself, since such
// a row may not be valid CSV.
pub fn first_problem(text: Str) -> Text? {
  bytes = text.trim_prefix("\u{feff}").bytes
  var line = 1, place = Place.cell_start
  for at, byte in bytes {
    if place == :quoted and byte is '\n' | '\r' {
      return with_advice("a cell has a line break", line)
    }

    if byte == '\r' and bytes.get(at + 1) != '\n' {
      return with_advice("a CR isn't followed by an LF", line)
    }

    if byte == '\n' { line += 1 }
    place = place_after(place, byte)
  }

  none
}

fn with_advice(problem: Str, line: Int) -> Text {
  "{problem}, on line {line}. Check for stray quotes, and keep each cell on one line"
}
