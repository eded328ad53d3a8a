// Reads the last run's expiries table, which is all of that run that it takes to settle a customer.
import csv
import ./downtime { Span }
import ./names { Name }
import ./promise { Promise }
import ./queue { Queue }
import ./sheet { Time, purchase }

type Count = Int where it >= 0, "can't be negative"

data ExpiryRow {
  customer: Name,
  bundle: Name,
  old_start: Time,
  old_expiry: Time,
  new_start: Time,
  new_expiry: Time,
  sold_minutes: Count,
  lost_minutes: Count,
  restored_days: Count,
}

ExpiryRow is csv.Csv

// What the table says of one purchase.
pub data Entry {
  line: Int,
  old_start: Int,
  old_expiry: Int,
  period: Span,  // From its new_start to its new_expiry.
  sold_minutes: Int,
  lost_minutes: Int,
  restored_days: Int,
}

// Each purchase is under its customer and its id.
pub type LastExpiries { pub readonly entries: Map<(Text, Text), Entry> }

pub fn LastExpiries.empty() -> LastExpiries { LastExpiries { entries: Map() } }

spec fn Entry.is_from(self, row: ExpiryRow) -> Bool {
  @old_start == row.old_start.minute
    and @old_expiry == row.old_expiry.minute
    and @sold_minutes == row.sold_minutes
    and @lost_minutes == row.lost_minutes
    and @restored_days == row.restored_days
    and @period.start == row.new_start.minute
    and @period.end == row.new_expiry.minute
}

pub fn LastExpiries.parse(text: Str) -> LastExpiries {
  // The last row is whole, and not just the start of one.
  claim if succeeds { text.ends_with("\n") }

  // Every row is recorded as it's written, and nothing else is.
  claim if succeeds {
    every csv.Reader.decode<ExpiryRow> returned row {
      result.entries.get((row.customer, row.bundle)) is some(entry) and entry.is_from(row)
    }
  }

  claim if succeeds {
    every key, _ in result.entries {
      any csv.Reader.decode<ExpiryRow> returned row {
        row.customer == key.0 and row.bundle == key.1
      }
    }
  }

  sheet.refuse_if_cut_short(text)
  var entries = Map<(Text, Text), Entry>()
  sheet.each_row<ExpiryRow>(text, (row, line) => {
    if row.new_expiry.minute <= row.new_start.minute {
      fail sheet.invalid(line, "new_expiry must be after new_start")
    }

    if entries.has((row.customer, row.bundle)) {
      fail sheet.invalid(line, "{purchase(row.customer, row.bundle)} already has an expiry row")
    }

    entries[(row.customer, row.bundle)] = Entry {
      line,
      old_start: row.old_start.minute,
      old_expiry: row.old_expiry.minute,
      period: Span { start: row.new_start.minute, end: row.new_expiry.minute },
      sold_minutes: row.sold_minutes,
      lost_minutes: row.lost_minutes,
      restored_days: row.restored_days,
    }
  })

  LastExpiries { entries }
}

pub fn LastExpiries.promise(self, customer: Str, id: Str) -> Promise? {
  entry = try @entries.get((customer, id))
  Promise { expiry: entry.period.end, lost_minutes: entry.lost_minutes }
}

// What was promised of each of the queue's bundles.
pub fn LastExpiries.promises(self, customer: Str, queue: Queue) -> List<Promise?> {
  queue.bundles.map(bundle => @promise(customer, bundle.id))
}
