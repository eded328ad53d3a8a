// What the input files have in common: their rows, times and errors.
import csv
import ./calendar { Minute }

// What's wrong with a file, and on which line.
pub data Invalid { message: Text }

pub fn invalid(line: Int, problem: Str) -> Invalid {
  Invalid { message: "{problem}, on line {line}" }
}

pub data Time { minute: Minute }

pub Time is Shown {
  fn text(self) -> Text { calendar.format(@minute) }
}

pub Time is FromText {
  misfit = "must be a time such as 2026-11-01 18:30"
  fn read(text: Str) -> Time? { Time { minute: try calendar.parse(text) } }
}

// Calls `handle` with each row and its line number. The header is checked even if no row follows,
// so that an empty or mistaken file isn't taken to say that nothing happened.
pub fn each_row<Row: csv.Csv + Owned>(
  text: Str,
  optional_columns: [Str] = [],
  handle: fn(Row, Int) fails Invalid,
) fails Invalid {
  options = csv.RecordOptions { allow_missing: optional_columns, trim_cells: true }
  {
    var reader = csv.named_reader(text, ',')
    refuse_line_breaks(reader.names, reader.line)
    reader.rename_columns(name => name.trim().lower_ascii())
    for column in csv.column_names<Row>() {
      if not reader.names.has(column) and not optional_columns.has(column) {
        fail invalid(reader.line, "the header has no column \"{column}\"")
      }
    }

    while reader.next() {
      refuse_line_breaks(reader.row, reader.line)
      handle(reader.decode<Row>(options), reader.line)
    }
  } catch e {
    fail match e {
      Invalid(problem) => problem
      csv.ParseError(problem) => first_mistake(text, problem)
      csv.RecordError(problem) => Invalid { message: "{problem}" }
    }
  }
}

// Two stray quotes, such as ditto marks, make one cell of all that's between them. In a column
// that's ignored, nothing else would notice. So a row has to be one line.
fn refuse_line_breaks(cells: [Text], line: Int) {
  claim succeeds == every cell in cells { not cell.has('\n') and not cell.has('\r') }

  if cells.any(cell => cell.has('\n') or cell.has('\r')) { fail line_break(line) }
}

// The reader blames the line where it noticed a mistake. If a line before that left a quote open,
// the first mistake was that line's break.
fn first_mistake(text: Str, problem: csv.ParseError) -> Invalid {
  earlier = text.lines().first_items(problem.line - 1)
  match earlier.find_where(line => line.count("\"") % 2 == 1) {
    some(at) => line_break(at + 1)
    none => Invalid { message: "{problem}" }
  }
}

fn line_break(line: Int) -> Invalid {
  invalid(line, "a cell can't hold a line break, since a stray quote could hide rows in it")
}

// A run ends every line that it prints, and a row that has lost its end may still look good.
pub fn refuse_if_cut_short(table: Str) {
  if not table.ends_with("\n") {
    problem = "the table doesn't end with a line break, so it may have been cut short"
    fail invalid(table.count("\n") + 1, problem)
  }
}

// How a message names a purchase.
pub fn purchase(customer: Str, id: Str) -> Text { "{customer}'s bundle {id}" }
