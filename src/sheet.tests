import ./names { Name }
import ./samples { line_break_refusal }

data Entry { id: Name, amount: Int }

Entry is csv.Csv

// The ids of the rows that were read, or why the file was refused.
fn outcome(text: Str) -> Text {
  var ids = List<Text>()
  each_row<Entry>(text, (entry, _) => ids.push(entry.id)) catch e { return e.message }
  ids.join(" ")
}

// What people type in a column of remarks. Each is on one line.
table Remark | typed: Str {
  blank      | ""
  plain      | "wind"
  quoted     | `"wind, rain, and a flood"`
  ditto      | `"`
  unclosed   | `"wind`
  unopened   | `rain 5"`
}

type Place = Int where 0 <= it <= 2

fn line_of(id: Str, amount: Str, remark: Remark, place: Place) -> Text {
  var cells: List<Text> = [id, amount]
  cells.insert(place, remark.typed)
  cells.join(",")
}

test "whatever the remarks, every line is read as a row, or a stray quote gets the file refused" {
  remarks = [each(Remark.all), each(Remark.all), each(Remark.all), each(Remark.all)]
  place = each(0..=2)
  var lines: List<Text> = [line_of("id", "amount", remarks[0], place)]
  for row in 1..=3 { lines.push(line_of("r{row}", "5", remarks[row], place)) }

  result = outcome(lines.join("\n"))
  if remarks.all(remark => remark is :blank | :plain | :quoted) {
    expect result == "r1 r2 r3"
  } else {
    expect result.contains(", on line ")
  }
}

test "even an honest remark of two lines is refused" {
  expect outcome("id,amount,remark\nr1,5,\"wind,\nthen rain\"\nr2,5,")
    == "{line_break_refusal}, on line 2"
}

test "a stray quote within a line keeps its own message" {
  expect outcome("id,amount,remark\nr1,5,\nr2,5,\"wind\nr3,5,") == "a quote isn't closed, on line 3"
}

test "however ditto marks fill some extra columns, no row is hidden in another" {
  width = each(1..=4)
  (first, second) = (each(0..1 << width), each(0..1 << width))
  place = each(0..=2)
  var lines = List<Text>()
  for (id, amount, dittos) in [("id", "amount", 0), ("r1", "5", first), ("r2", "5", second)] {
    var cells: List<Text> = [id, amount]
    for column in 0..width {
      cells.insert(place, if (dittos >> column & 1) == 1 { `"` } else { "" })
    }

    lines.push(cells.join(","))
  }

  result = outcome(lines.join("\n"))
  expect result == "r1 r2" or (first + second > 0 and result.contains(", on line "))
}

test "a line break in any cell is refused, with the line on which its row begins" {
  row = each(0..=2)
  column = each(0..=2)
  inside = each("\n", "\r", "\r\n", "\n\n")
  ending = each("\n", "\r\n")

  // A later mistake in the same row doesn't move the blame to its second line.
  cell = each(`"x|y"`, `"|x"`, `"x|"`, `"x ""y""|"`, `"x|y"z`).replace("|", inside)
  var rows: List<List<Text>> = [
    ["id", "amount", "remark"],
    ["r1", "5", `"a, ""b"""`],
    ["r2", "5", ""],
  ]
  rows[row][column] = cell

  // Each row comes after a blank line.
  result = outcome(rows.map(cells => "{ending}{cells.join(",")}{ending}").join(""))
  expect result.contains(", on line {2 * row + 2}")
}
