// What the test files share. It's written out here, and not taken from the code that they check.
import ./allowance { Allowance }
import ./calendar { Minute }
import ./downtime { Downtime, Span }
import ./window { Window }

pub const night = Window { opens: 22 * 60, length: 8 * 60 }

pub const outages_header = "town,start,end\n"
pub const bundles_header = "customer,town,bundle,kind,length,daily_mb,start,behind\n"
pub const header_with_ids = "customer,town,bundle,kind,length,daily_mb,start,behind,purchase_id\n"
pub const expiries_header = "customer,bundle,old_start,old_expiry,new_start,new_expiry,sold_minutes,lost_minutes,restored_days\n"
pub const allowances_header = "customer,bundle,from,until,mb\n"

pub const line_break_refusal =
  "a cell can't hold a line break, since a stray quote could hide rows in it"

// A time in November 2026 is written as its day and clock: "03 18:30".
pub fn at(time: Str) -> Minute { calendar.parse("2026-11-{time}") else panic("not a time") }

pub fn span(start: Str, end: Str) -> Span { Span { start: at(start), end: at(end) } }

pub fn data_for(from: Str, until: Str, mb: Int) -> Allowance {
  Allowance { day: span(from, until), mb }
}

pub fn down(reports: [(Str, Str)]) -> Downtime {
  Downtime.of(reports.map(((start, end)) => span(start, end)))
}

// A table as a run prints it, in which the last line ends as the others do.
pub fn as_printed(header: Str, rows: [Str]) -> Text { header + rows.map(row => "{row}\n").join("") }
