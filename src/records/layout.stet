// What a CSV file's header has to say.
import time

pub data Layout {
  file: Text,
  columns: List<Text>,  // the ones that are required
  optional_columns: List<OptionalColumn> = [],
  // whether each row has a date, by which one can be noticed on the header's line
  is_dated: Bool,
}

// Another column is nearly named so if it has all the words of one of the `near_names`.
pub data OptionalColumn { name: Text, near_names: List<Text> }

// Describes what's wrong with a header. `names` are the `typed_names`, trimmed and in lower case.
pub fn Layout.header_problem(self, typed_names: [Text], names: [Text]) -> Text? {
  // Without this, a file with one row and no header would pass as having no rows.
  if not @columns.all(column => names.has(column)) {
    return "the first line has to name the columns {@columns.join(", ")}"
  }

  for meant in @optional_columns.filter(column => not names.has(column.name)) {
    if typed_names.first_where(name => seems_to_mean(name, meant)) is some(typed) {
      return "the column \"{typed.trim()}\" seems to mean \"{meant.name}\", so spell it just so"
    }
  }

  // A row that's added to a header with no line break would pass as more columns.
  if @is_dated and names.any(name => is_date(name.last_bytes(10))) {
    return "a column's name ends in a date, so a row seems to be on the header's line"
  }

  none
}

fn seems_to_mean(name: Str, column: OptionalColumn) -> Bool {
  column.near_names.any(near => near.words().all(word => has_word(name, word)))
}

fn has_word(name: Str, word: Str) -> Bool {
  name.bytes.split_where(byte => not byte.is_letter()).any(run => run.equals_no_case_ascii(word))
}

fn is_date(text: Str) -> Bool { time.Date.parse(text) is not none }
