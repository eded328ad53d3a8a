// Reads the last run's allowances table, and gives each row to its purchase in the expiries.
import csv
import ./allowance { Allowance, is_day_of }
import ./calendar { minutes_per_day }
import ./downtime { Span }
import ./last_expiries { LastExpiries }
import ./names { Name }
import ./sheet { Time, purchase }
import ./terms { Terms }

type Amount = Int where it > 0, "must be more than 0"

data AllowanceRow { customer: Name, bundle: Name, from: Time, until: Time, mb: Amount }

AllowanceRow is csv.Csv

// Returns the terms of each purchase, in the order of the expiries. A second map of the purchases
// would make a large run about 5% slower.
pub fn parse(text: Str, expiries: LastExpiries) -> List<Terms> {
  // The last row is whole, and not just the start of one.
  claim if succeeds { text.ends_with("\n") }

  // Each purchase has the times of its expiry row.
  claim if succeeds {
    result.size == expiries.entries.size
      and every at, terms in result { terms.period == expiries.entries.value_at(at).period }
  }

  // Every row is recorded as it's written, under its own purchase.
  claim if succeeds {
    every csv.Reader.decode<AllowanceRow> returned row {
      expiries.entries.position((row.customer, row.bundle)) is some(at)
        and result.get(at) is some(terms)
        and terms.allowances.get(row.from.minute) is some(allowance)
        and allowance.day.end == row.until.minute
        and allowance.mb == row.mb
    }
  }

  // No allowance is recorded that wasn't read.
  claim if succeeds {
    every at, terms in result {
      every from, _ in terms.allowances {
        any csv.Reader.decode<AllowanceRow> returned row {
          expiries.entries.position((row.customer, row.bundle)) == at and row.from.minute == from
        }
      }
    }
  }

  claim if succeeds {
    every terms in result {
      every from, allowance in terms.allowances { is_day_of(terms.period, from, allowance.day.end) }
    }
  }

  sheet.refuse_if_cut_short(text)
  var told = expiries.entries.map((_, entry) => Terms.without_allowances(entry.period))
  sheet.each_row<AllowanceRow>(text, (row, line) => {
    if row.until.minute <= row.from.minute { fail sheet.invalid(line, "until must be after from") }

    at = expiries.entries.position((row.customer, row.bundle))
      else fail sheet.invalid(line, "{purchase(row.customer, row.bundle)} has no expiry row")

    edit terms = told[at]
    if terms.allowances.has(row.from.minute) {
      problem = "{purchase(row.customer, row.bundle)} already has an allowance from {row.from}"
      fail sheet.invalid(line, problem)
    }

    if row.misfit(terms.period) is some(problem) { fail sheet.invalid(line, problem) }

    terms.add(Allowance { day: Span { start: row.from.minute, end: row.until.minute }, mb: row.mb })
  })

  told
}

// Why no run could have printed this allowance for a bundle with this period.
fn AllowanceRow.misfit(self, period: Span) -> Text? {
  require @from.minute < @until.minute
  claim (result is none) == is_day_of(period, @from.minute, @until.minute)

  if @from.minute < period.start or @until.minute > period.end {
    times = "{calendar.format(period.start)} and {calendar.format(period.end)}"
    "an allowance must lie between its new_start and new_expiry, {times}"
  } else if @until.minute != min(@from.minute + minutes_per_day, period.end) {
    expiry = calendar.format(period.end)
    "an allowance must last 24 hours, or less if it ends at its new_expiry, {expiry}"
  } else {
    none
  }
}
