// Helpers for the tests, which write a time in November 2026 as its day and clock: "03 18:30".
import ./calendar { Minute }
import ./downtime { Downtime, Span }
import ./window { Window }

pub const night = Window { opens: 22 * 60, length: 8 * 60 }

pub fn at(time: Str) -> Minute { calendar.parse("2026-11-{time}") else panic("not a time") }

pub fn span(start: Str, end: Str) -> Span { Span { start: at(start), end: at(end) } }

pub fn down(reports: [(Str, Str)]) -> Downtime {
  Downtime.of(reports.map(((start, end)) => span(start, end)))
}

// A table as a run prints it, in which the last line ends as the others do.
pub fn as_printed(header: Str, rows: [Str]) -> Text {
  "{header}\n{rows.map(row => "{row}\n").join("")}"
}
