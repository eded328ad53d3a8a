import ./names { Name }

data Entry { id: Name, amount: Int }

Entry is csv.Csv

// The ids of the rows that were read, or why the file was refused.
fn outcome(text: Str) -> Text {
  var ids = List<Text>()
  each_row<Entry>(text, (entry, _) => ids.push(entry.id)) catch e { return e.message }
  ids.join(" ")
}

// What people type in a column of remarks. Each is on one line.
table Remark | typed: Str {
  blank      | ""
  plain      | "wind"
  quoted     | `"wind, rain, and a flood"`
  ditto      | `"`
  unclosed   | `"wind`
  unopened   | `rain 5"`
}

type Place = Int where 0 <= it <= 2

fn line_of(id: Str, amount: Str, remark: Remark, place: Place) -> Text {
  var cells: List<Text> = [id, amount]
  cells.insert(place, remark.typed)
  cells.join(",")
}

test "whatever the remarks, every line is read as a row, or a stray quote gets the file refused" {
  remarks = [each(Remark.all), each(Remark.all), each(Remark.all), each(Remark.all)]
  place = each(0..=2)
  var lines: List<Text> = [line_of("id", "amount", remarks[0], place)]
  for row in 1..=3 { lines.push(line_of("r{row}", "5", remarks[row], place)) }

  result = outcome(lines.join("\n"))
  if remarks.all(remark => remark is :blank | :plain | :quoted) {
    expect result == "r1 r2 r3"
  } else {
    expect result.contains(", on line ")
  }
}

test "a remark may have several lines" {
  expect outcome("id,amount,remark\nr1,5,\"wind,\nthen rain\"\nr2,5,") == "r1 r2"
}
