import ./calendar
import ./samples { at, line_break_refusal, outages_header, span }

fn refusal(text: Str, down_until: Time? = none) -> Text {
  _ = Outages.parse(text, down_until) catch e { return e.message }
  "accepted"
}

test "reports are gathered by town, however its name is typed" {
  outages = Outages.parse("""
    Start, End, Town, Cause
    2026-11-01 10:00, 2026-11-01 12:00, Parañaque, wind
    2026-11-01 09:00, 2026-11-01 09:30, Virac, flood
    2026-11-01 11:00, 2026-11-01 13:00, PARAN\u{303}AQUE, power
    """)
  expect outages.in_town("parañaque").downtime.spans == [span("01 10:00", "01 13:00")]
  expect outages.in_town("Virac").downtime.spans == [span("01 09:00", "01 09:30")]
  expect outages.in_town("Naga").downtime.spans.is_empty()
}

test "a file needs its header, but no rows" {
  expect refusal("town,start,end\n") == "accepted"
  expect refusal("") == `the header has no column "town", on line 1`
  expect refusal("town,start\n") == `the header has no column "end", on line 1`
}

test "a header that follows blank lines is refused with its own line" {
  expect refusal("\n\ntown,start\n") == `the header has no column "end", on line 3`
}

test "two columns can't have the same name, though several may have none" {
  expect refusal("town,start,end,End\n") == "two columns have the same name, on line 1"
  expect refusal("town,start,end,,\n") == "accepted"
}

test "a bad report is refused with its line" {
  expect refusal("{outages_header}Virac,2026-11-01 10:00,2026-11-01 10:00")
    == "the outage must end after it starts, on line 2"
  expect refusal("{outages_header}Virac,2026-11-01 10:00,2026-11-01 09:59")
    == "the outage must end after it starts, on line 2"
  expect refusal("{outages_header}Virac,2026-11-01 10:00,")
    == "end: must be a time such as 2026-11-01 18:30, on line 2"
  expect refusal("{outages_header},2026-11-01 10:00,2026-11-01 11:00")
    == "town: can't be blank or hold control characters, on line 2"
  expect refusal("{outages_header}\u{1b}[2J,2026-11-01 10:00,2026-11-01 11:00")
    == "town: can't be blank or hold control characters, on line 2"
  expect refusal("{outages_header}Virac,2026-11-01 10:00")
    == "a row has a different number of cells than the header, on line 2"
}

test "ditto marks in an extra column don't hide a report" {
  text = """
    town,start,end,cause
    Virac,2026-11-01 10:00,2026-11-01 12:00,wind
    Baras,2026-11-01 10:00,2026-11-01 12:00,"
    Bato,2026-11-01 10:00,2026-11-01 12:00,"
    """
  expect refusal(text) == "{line_break_refusal}, on line 3"
}

test "a row is refused only if it's longer than 180 days by itself, wherever and whenever it is" {
  town = each("Virac", "Naga")
  start = at("01 14:00") + each(-365, 0, 180, 36 * 365) * 1440
  minutes = 180 * 1440 + each(-1, 0, 1, 1440, 36 * 365 * 1440)
  text = """
    town,start,end
    Virac,2026-11-01 14:00,2027-04-30 14:00
    {town},{calendar.format(start)},{calendar.format(start + minutes)}
    """
  if minutes <= 180 * 1440 {
    spans = Outages.parse(text).in_town(town).downtime.spans
    expect spans.any(down => down.start <= start and start + minutes <= down.end)
  } else {
    expect refusal(text) == "an outage can't be longer than 180 days, on line 3"
  }
}

test "a blank end is taken as the time given, and rows that have an end are untouched" {
  text = """
    town,start,end
    VIRAC,2026-11-01 14:00, \t
    Virac,2026-11-04 09:00,2026-11-04 10:00
    Naga,2026-11-01 19:00,2026-11-05 21:00
    """
  outages = Outages.parse(text, Time { minute: at("03 08:00") })
  expect outages.in_town("Virac").downtime.spans
    == [span("01 14:00", "03 08:00"), span("04 09:00", "04 10:00")]
  expect outages.in_town("Naga").downtime.spans == [span("01 19:00", "05 21:00")]
  expect ["virac", "Naga", "Bato"].map(town => outages.in_town(town).is_still_down)
    == [true, false, false]
}

test "an outage with a blank end has the same limits on its length" {
  (minutes, expected) = each(
    (-1, "the outage must end after it starts, on line 2"),
    (0, "the outage must end after it starts, on line 2"),
    (1, "accepted"),
    (180 * 1440, "accepted"),
    (180 * 1440 + 1, "an outage can't be longer than 180 days, on line 2"),
  )
  down_until = Time { minute: at("01 14:00") + minutes }
  expect refusal("{outages_header}Virac,2026-11-01 14:00,", down_until) == expected
}

test "only a blank end is filled in, and not a mistyped or missing one" {
  down_until = Time { minute: at("03 08:00") }
  expect refusal("{outages_header}Virac,2026-11-01 14:00,soon", down_until)
    == "end: must be a time such as 2026-11-01 18:30, on line 2"
  expect refusal("town,start\nVirac,2026-11-01 14:00", down_until)
    == `the header has no column "end", on line 1`
}

// There are few towns and starts, so that rows often share them.
type Nudge = Int where 0 <= it <= 1
data Drawn { is_virac: Bool, is_respelled: Bool, late: Nudge, is_blank: Bool }

fn Drawn.town(self) -> Text {
  name = if @is_virac { "Virac" } else { "San Jose" }
  if @is_respelled { "{name.upper_ascii().replace(" ", "  ")}\u{200b}" } else { name }
}

test "the first blank row whose outage has a finished row is refused, and no other file is" (
  rows: List<Drawn>,
) {
  var text: Text = outages_header
  for row in rows {
    end = if row.is_blank { "" } else { "2026-11-01 15:00" }
    text.add("{row.town()},2026-11-01 14:0{row.late},{end}\n")
  }

  first = rows.find_where(row => {
    row.is_blank and rows.any(other => {
      not other.is_blank and other.is_virac == row.is_virac and other.late == row.late
    })
  })

  result = refusal(text, Time { minute: at("03 08:00") })
  match first {
    some(index) => expect result.ends_with("one of the two must go, on line {index + 2}")
    none => expect result == "accepted"
  }
}
