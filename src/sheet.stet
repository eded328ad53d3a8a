// What the input files have in common: their rows, times and errors.
import csv
import ./calendar { Minute }

// What's wrong with a file, and on which line.
pub data Invalid { message: Text }

pub fn invalid(line: Int, problem: Str) -> Invalid {
  Invalid { message: "{problem}, on line {line}" }
}

pub data Time { minute: Minute }

pub Time is Shown {
  fn text(self) -> Text { calendar.format(@minute) }
}

pub Time is FromText {
  misfit = "must be a time such as 2026-11-01 18:30"
  fn read(text: Str) -> Time? { Time { minute: try calendar.parse(text) } }
}

// Calls `handle` with each row and its line number. The header is checked even if no row follows,
// so that an empty or mistaken file isn't taken to say that nothing happened.
pub fn each_row<Row: csv.Csv + Owned>(
  text: Str,
  optional_columns: [Str] = [],
  handle: fn(Row, Int) fails Invalid,
) fails Invalid {
  options = csv.RecordOptions { allow_missing: optional_columns, trim_cells: true }
  {
    var reader = csv.named_reader(text, ',')
    refuse_hidden_rows(reader.names, reader.line)
    reader.rename_columns(name => name.trim().lower_ascii())
    for column in csv.column_names<Row>() {
      if not reader.names.has(column) and not optional_columns.has(column) {
        fail invalid(reader.line, "the header has no column \"{column}\"")
      }
    }

    while reader.next() {
      refuse_hidden_rows(reader.row, reader.line)
      handle(reader.decode<Row>(options), reader.line)
    }
  } catch e {
    fail match e {
      Invalid(problem) => problem
      csv.ParseError(problem) => Invalid { message: "{problem}" }
      csv.RecordError(problem) => Invalid { message: "{problem}" }
    }
  }
}

// Two stray quotes, such as ditto marks, make one cell of all that's between them. In a column
// that's ignored, nothing else would notice. Such a cell has a line break and a whole row's commas.
fn refuse_hidden_rows(cells: [Text], line: Int) {
  if cells.any(cell => cell.has('\n') and cell.count(",") >= cells.size - 1) {
    fail invalid(line, "a quoted cell seems to hold the rows after it")
  }
}
