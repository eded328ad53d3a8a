// What each purchase was last told, once both of the last run's tables have passed every check.
import ./allowance { is_day_of }
import ./calendar
import ./extension { Extension }
import ./last_allowances
import ./last_expiries { Entry, LastExpiries }
import ./settlement { Settlement }
import ./sheet { Invalid, purchase }
import ./terms { Terms }
import ./window { Window }

// `told` has each purchase's terms, in the order of the expiries.
pub type LastRun { expiries: LastExpiries, told: List<Terms> }
  claim @told.size == @expiries.entries.size

  // No allowance is believed that a run with these times couldn't have given.
  claim every terms in @told {
    every _, each in terms.allowances { is_day_of(terms.period, each.day.start, each.day.end) }
  }

// A mistake, and the table that it's in.
pub type Refusal = in_expiries(Invalid) | in_allowances(Invalid)

// The settlements are those that were made with these expiries. The order of the steps decides
// which of several mistakes is named, and that includes allowances that can't be read at all, so
// those are only asked for when their turn comes.
pub fn LastRun.of<E>(
  take expiries: LastExpiries,
  settlements: [Settlement],
  night: Window,
  read_allowances: fn() -> Text fails E,
) -> LastRun {
  // There's no last run until all of it has been read and checked.
  claim if succeeds {
    identical(result.expiries, old expiries)
      and check_sales(result.expiries, settlements) returned _
      and last_allowances.parse(_, result.expiries) returned result.told
      and check_counts(result.expiries, result.told) returned _
      and check_nights(result.expiries, settlements, night) returned _
  }

  check_sales(expiries, settlements) catch e { fail Refusal.in_expiries(e) }
  text = read_allowances()
  told = last_allowances.parse(text, expiries) catch e { fail Refusal.in_allowances(e) }
  check_counts(expiries, told) catch e { fail Refusal.in_expiries(e) }
  check_nights(expiries, settlements, night) catch e { fail Refusal.in_expiries(e) }
  LastRun { expiries, told }
}

pub fn LastRun.terms(self, customer: Str, id: Str) -> read Terms? {
  @told[try @expiries.entries.position((customer, id))]
}

// Refuses an expiry row that isn't about one of these purchases, as it was sold.
fn check_sales(expiries: LastExpiries, settlements: [Settlement]) {
  claim if succeeds {
    every key, entry in expiries.entries {
      any settlement in settlements {
        settlement.customer == key.0 and any outcome in settlement.outcomes {
          outcome.bundle.id == key.1
            and entry.old_start == outcome.extension.sold.start
            and entry.old_expiry == outcome.extension.sold.end
            and entry.sold_minutes == outcome.extension.sold_minutes
        }
      }
    }
  }

  extensions = by_purchase(settlements)
  for (customer, id), entry in expiries.entries {
    extension = extensions.get((customer, id))
      else fail sheet.invalid(entry.line, "{purchase(customer, id)} isn't among the bundles")

    if difference_in_sale(entry, extension) is some(difference) {
      fail sheet.invalid(entry.line, "the bundles now give {purchase(customer, id)} {difference}")
    }
  }
}

fn by_purchase(settlements: [Settlement]) -> Map<(Str, Str), read Extension> {
  claim every key, extension in result { has_purchase(settlements, key.0, key.1, extension) }

  var extensions = Map<(Str, Str), read Extension>()
  extensions.reserve(settlements.sum(settlement => settlement.outcomes.size))
  for settlement in settlements {
    for outcome in settlement.outcomes {
      extensions[(settlement.customer, outcome.bundle.id)] = outcome.extension
    }
  }

  extensions
}

spec fn has_purchase(
  settlements: [Settlement],
  customer: Str,
  id: Str,
  extension: Extension,
) -> Bool {
  any settlement in settlements {
    settlement.customer == customer and any outcome in settlement.outcomes {
      outcome.bundle.id == id and outcome.extension == extension
    }
  }
}

fn difference_in_sale(entry: Entry, extension: Extension) -> Text? {
  if entry.old_start != extension.sold.start {
    "an old_start of {calendar.format(extension.sold.start)}"
  } else if entry.old_expiry != extension.sold.end {
    "an old_expiry of {calendar.format(extension.sold.end)}"
  } else if entry.sold_minutes != extension.sold_minutes {
    "{extension.sold_minutes} sold_minutes"
  } else {
    none
  }
}

// An allowance that's missing from its table would be granted again.
fn check_counts(expiries: LastExpiries, told: [Terms]) {
  require told.size == expiries.entries.size
  claim succeeds == every at, terms in told {
    expiries.entries.value_at(at).restored_days == terms.allowances.size
  }

  for at, terms in told {
    entry = expiries.entries.value_at(at)
    if entry.restored_days != terms.allowances.size {
      (customer, id) = expiries.entries.key_at(at)
      rows = terms.allowances.size.with_noun("allowance row", "allowance rows")
      problem = "restored_days is {entry.restored_days}, but {purchase(customer, id)} has {rows}"
      fail sheet.invalid(entry.line, problem)
    }
  }
}

// A night bundle that starts earlier than it was told to has more added days before its kept
// expiry. It can't be given their allowances if it lost no nights, and can't be denied them, so
// it's refused.
fn check_nights(expiries: LastExpiries, settlements: [Settlement], night: Window) {
  claim succeeds == every settlement in settlements {
    every outcome in settlement.outcomes {
      if outcome.bundle.plan.kind == :night {
        outcome.extension.allowances.size <= outcome.extension.lost_minutes.ceil_div(night.length)
      }
    }
  }

  for settlement in settlements {
    for outcome in settlement.outcomes {
      if outcome.bundle.plan.kind != :night { continue }
      nights_lost = outcome.extension.lost_minutes.ceil_div(night.length)
      if outcome.extension.allowances.size <= nights_lost { continue }

      (customer, id) = (settlement.customer, outcome.bundle.id)
      entry =
        expiries.entries.get((customer, id)) else panic("only a kept expiry adds that many days")
      problem = "{purchase(customer, id)} would get more allowances than the nights that it lost"
      fail sheet.invalid(entry.line, problem)
    }
  }
}
