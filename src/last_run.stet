// Reads what each purchase was last told, from the two tables that the last run printed.
import csv
import ./allowance { is_day_of }
import ./calendar { minutes_per_day }
import ./changes { Changes }
import ./downtime { Span }
import ./extension { Extension }
import ./names { Name }
import ./promise { Promise }
import ./queue { Queue }
import ./settlement { Outcome, Settlement }
import ./sheet { Time }
import ./terms { Allowance, Terms }
import ./window { Window }

type Count = Int where it >= 0, "can't be negative"
type Amount = Int where it > 0, "must be more than 0"

data ExpiryRow {
  customer: Name,
  bundle: Name,
  old_start: Time,
  old_expiry: Time,
  new_start: Time,
  new_expiry: Time,
  sold_minutes: Count,
  lost_minutes: Count,
  restored_days: Count,
}

data AllowanceRow { customer: Name, bundle: Name, from: Time, until: Time, mb: Amount }

ExpiryRow is csv.Csv
AllowanceRow is csv.Csv

// A purchase's expiry row, with its allowance rows.
data Entry {
  line: Int,
  old_start: Int,
  old_expiry: Int,
  sold_minutes: Int,
  lost_minutes: Int,
  restored_days: Int,
  terms: Terms,
}

// Each purchase is under its customer and its id.
pub type LastRun { is_given: Bool, entries: Map<(Text, Text), Entry> }
  // No allowance is believed that a run with these times couldn't have given.
  claim every _, entry in @entries {
    every from, allowance in entry.terms.allowances {
      is_day_of(entry.terms.period, from, allowance.until)
    }
  }

pub fn LastRun.absent() -> LastRun { LastRun { is_given: false, entries: Map() } }

pub fn LastRun.promise(self, customer: Str, id: Str) -> Promise? {
  entry = try @entries.get((customer, id))
  Promise { expiry: entry.terms.period.end, lost_minutes: entry.lost_minutes }
}

// What was promised of each of the queue's bundles.
pub fn LastRun.promises(self, customer: Str, queue: Queue) -> List<Promise?> {
  queue.bundles.map(bundle => @promise(customer, bundle.id))
}

// A purchase that has no expiry row counts as told its sold times.
pub fn LastRun.changes(self, customer: Str, outcome: Outcome) -> Changes {
  now = Terms.of(outcome.bundle.plan, outcome.extension)
  match @entries.get((customer, outcome.bundle.id)) {
    some(entry) => Changes.between(entry.terms, now)
    none => Changes.between(Terms { period: outcome.extension.sold }, now)
  }
}

spec fn Entry.is_from(self, row: ExpiryRow) -> Bool {
  @old_start == row.old_start.minute
    and @old_expiry == row.old_expiry.minute
    and @sold_minutes == row.sold_minutes
    and @lost_minutes == row.lost_minutes
    and @restored_days == row.restored_days
    and @terms.period.start == row.new_start.minute
    and @terms.period.end == row.new_expiry.minute
}

// Everyone is texted on a first run. After that, only those who have something to apply are.
pub fn LastRun.should_text(self, settlement: Settlement) -> Bool {
  not @is_given
    or settlement.outcomes.any(outcome => not @changes(settlement.customer, outcome).is_empty())
}

// Reads the expiries, which is all that it takes to settle the customers.
pub fn LastRun.parse(text: Str) -> LastRun {
  // The last row is whole, and not just the start of one.
  claim if succeeds { text.ends_with("\n") }

  // Every row is recorded as it's written, and nothing else is.
  claim if succeeds {
    every csv.Reader.decode<ExpiryRow> returned row {
      result.entries.get((row.customer, row.bundle)) is some(entry) and entry.is_from(row)
    }
  }

  claim if succeeds {
    every key, entry in result.entries {
      entry.terms.allowances.size == 0 and any csv.Reader.decode<ExpiryRow> returned row {
        row.customer == key.0 and row.bundle == key.1
      }
    }
  }

  refuse_if_cut_short(text)
  var entries = Map<(Text, Text), Entry>()
  sheet.each_row<ExpiryRow>(text, (row, line) => {
    if row.new_expiry.minute <= row.new_start.minute {
      fail sheet.invalid(line, "new_expiry must be after new_start")
    }

    if entries.has((row.customer, row.bundle)) {
      fail sheet.invalid(line, "{purchase(row.customer, row.bundle)} already has an expiry row")
    }

    entries[(row.customer, row.bundle)] = Entry {
      line,
      old_start: row.old_start.minute,
      old_expiry: row.old_expiry.minute,
      sold_minutes: row.sold_minutes,
      lost_minutes: row.lost_minutes,
      restored_days: row.restored_days,
      terms: Terms { period: Span { start: row.new_start.minute, end: row.new_expiry.minute } },
    }
  })

  LastRun { is_given: true, entries }
}

// Refuses an expiry row that isn't about one of these purchases, as it was sold.
pub fn LastRun.check_sales(self, settlements: [Settlement]) {
  claim if succeeds {
    every key, entry in @entries {
      any settlement in settlements {
        settlement.customer == key.0 and any outcome in settlement.outcomes {
          outcome.bundle.id == key.1
            and entry.old_start == outcome.extension.sold.start
            and entry.old_expiry == outcome.extension.sold.end
            and entry.sold_minutes == outcome.extension.sold_minutes
        }
      }
    }
  }

  extensions = by_purchase(settlements)
  for (customer, id), entry in @entries {
    extension = extensions.get((customer, id))
      else fail sheet.invalid(entry.line, "{purchase(customer, id)} isn't among the bundles")

    if entry.difference_from(extension) is some(difference) {
      fail sheet.invalid(entry.line, "the bundles now give {purchase(customer, id)} {difference}")
    }
  }
}

fn by_purchase(settlements: [Settlement]) -> Map<(Str, Str), read Extension> {
  claim every key, extension in result { has_purchase(settlements, key.0, key.1, extension) }

  var extensions = Map<(Str, Str), read Extension>()
  for settlement in settlements {
    for outcome in settlement.outcomes {
      extensions[(settlement.customer, outcome.bundle.id)] = outcome.extension
    }
  }

  extensions
}

spec fn has_purchase(
  settlements: [Settlement],
  customer: Str,
  id: Str,
  extension: Extension,
) -> Bool {
  any settlement in settlements {
    settlement.customer == customer and any outcome in settlement.outcomes {
      outcome.bundle.id == id and outcome.extension == extension
    }
  }
}

fn Entry.difference_from(self, extension: Extension) -> Text? {
  if @old_start != extension.sold.start {
    "an old_start of {calendar.format(extension.sold.start)}"
  } else if @old_expiry != extension.sold.end {
    "an old_expiry of {calendar.format(extension.sold.end)}"
  } else if @sold_minutes != extension.sold_minutes {
    "{extension.sold_minutes} sold_minutes"
  } else {
    none
  }
}

// A night bundle that starts earlier than it was told to has more added days before its kept
// expiry. It can't be given their allowances if it lost no nights, and can't be denied them, so
// it's refused.
pub fn LastRun.check_nights(self, settlements: [Settlement], night: Window) {
  claim succeeds == every settlement in settlements {
    every outcome in settlement.outcomes {
      if outcome.bundle.plan.kind == :night {
        outcome.extension.restored_days.size
          <= outcome.extension.lost_minutes.ceil_div(night.length)
      }
    }
  }

  for settlement in settlements {
    for outcome in settlement.outcomes {
      if outcome.bundle.plan.kind != :night { continue }
      nights_lost = outcome.extension.lost_minutes.ceil_div(night.length)
      if outcome.extension.restored_days.size <= nights_lost { continue }

      (customer, id) = (settlement.customer, outcome.bundle.id)
      entry = @entries.get((customer, id)) else panic("only a kept expiry adds that many days")
      problem = "{purchase(customer, id)} would get more allowances than the nights that it lost"
      fail sheet.invalid(entry.line, problem)
    }
  }
}

pub fn LastRun.add_allowances(edit self, text: Str) {
  // The last row is whole, and not just the start of one.
  claim if succeeds { text.ends_with("\n") }

  // Every row is recorded as it's written, under its own purchase.
  claim if succeeds {
    every csv.Reader.decode<AllowanceRow> returned row {
      @entries.get((row.customer, row.bundle)) is some(entry)
        and entry.terms.allowances.get(row.from.minute) is some(allowance)
        and allowance.until == row.until.minute
        and allowance.mb == row.mb
    }
  }

  // No allowance is recorded that wasn't read, and the told times and counts stay as they are.
  claim if succeeds {
    every key, entry in @entries {
      every from, _ in entry.terms.allowances {
        (old @entries)[key].terms.allowances.has(from)
          or any csv.Reader.decode<AllowanceRow> returned row {
            row.customer == key.0 and row.bundle == key.1 and row.from.minute == from
          }
      }
    }
  }

  claim every key: (Text, Text) {
    @entries.get(key)?.terms.period == (old @entries).get(key)?.terms.period
      and @entries.get(key)?.restored_days == (old @entries).get(key)?.restored_days
  }

  refuse_if_cut_short(text)
  sheet.each_row<AllowanceRow>(text, (row, line) => {
    if row.until.minute <= row.from.minute { fail sheet.invalid(line, "until must be after from") }

    edit entry = @entries.get((row.customer, row.bundle))
      else fail sheet.invalid(line, "{purchase(row.customer, row.bundle)} has no expiry row")

    if entry.terms.allowances.has(row.from.minute) {
      problem = "{purchase(row.customer, row.bundle)} already has an allowance from {row.from}"
      fail sheet.invalid(line, problem)
    }

    if row.misfit(entry.terms.period) is some(problem) { fail sheet.invalid(line, problem) }

    entry.terms.allowances[row.from.minute] = Allowance { until: row.until.minute, mb: row.mb }
  })
}

// Why no run could have printed this allowance for a bundle with this period.
fn AllowanceRow.misfit(self, period: Span) -> Text? {
  require @from.minute < @until.minute
  claim (result is none) == is_day_of(period, @from.minute, @until.minute)

  if @from.minute < period.start or @until.minute > period.end {
    times = "{calendar.format(period.start)} and {calendar.format(period.end)}"
    "an allowance must lie between its new_start and new_expiry, {times}"
  } else if @until.minute != min(@from.minute + minutes_per_day, period.end) {
    expiry = calendar.format(period.end)
    "an allowance must last 24 hours, or less if it ends at its new_expiry, {expiry}"
  } else {
    none
  }
}

// An allowance that's missing from its table would be granted again. A failure is an expiry row's.
pub fn LastRun.check_counts(self) {
  claim succeeds
    == every _, entry in @entries { entry.restored_days == entry.terms.allowances.size }

  for (customer, id), entry in @entries {
    if entry.restored_days != entry.terms.allowances.size {
      rows = entry.terms.allowances.size.with_noun("allowance row", "allowance rows")
      problem = "restored_days is {entry.restored_days}, but {purchase(customer, id)} has {rows}"
      fail sheet.invalid(entry.line, problem)
    }
  }
}

// A run ends every line that it prints, and a row that has lost its end may still look good.
fn refuse_if_cut_short(table: Str) {
  if not table.ends_with("\n") {
    problem = "the table doesn't end with a line break, so it may have been cut short"
    fail sheet.invalid(table.count("\n") + 1, problem)
  }
}

fn purchase(customer: Str, id: Str) -> Text { "{customer}'s bundle {id}" }
