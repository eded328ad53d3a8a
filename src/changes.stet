// What to apply to a purchase, to take it from the terms that it was last told to its present ones.
import ./allowance { Allowance }
import ./downtime { Span }
import ./last_run { LastRun }
import ./settlement { Outcome }
import ./terms { Terms }

// As in `Terms`, each allowance is under the minute at which it starts.
pub data Changes {
  moved: Span?,
  canceled: Map<Int, Allowance>,
  resized: Map<Int, Allowance>,
  granted: Map<Int, Allowance>,
}

pub fn Changes.is_empty(self) -> Bool {
  @moved is none and @canceled.is_empty() and @resized.is_empty() and @granted.is_empty()
}

// Applies the changes, in the table's order, to the allowance that starts at `from`, and says
// whether that leaves `wanted`. It's strict: only what's held can be canceled or resized, a resize
// changes just the end, and nothing can be granted on top of what's held.
spec fn Changes.turn(self, from: Int, last: Allowance?, wanted: Allowance?) -> Bool {
  if @canceled.has(from) and @canceled.get(from) != last { return false }
  kept = if @canceled.has(from) { none } else { last }
  if @resized.get(from) is some(resized) {
    kept is some(held)
      and resized.mb == held.mb
      and resized.day.start == held.day.start
      and resized.day.end != held.day.end
      and not @granted.has(from)
      and wanted == resized
  } else if @granted.get(from) is some(granted) {
    kept is none and wanted == granted
  } else {
    wanted == kept
  }
}

// A purchase counts as told its sold times if there's no last run, or that has no row for it.
pub fn Changes.since(last_run: LastRun?, customer: Str, outcome: Outcome) -> Changes {
  now = Terms.of(outcome.extension)
  match last_run?.terms(customer, outcome.bundle.id) {
    some(last) => Changes.between(last, now)
    none => Changes.between(Terms.without_allowances(outcome.extension.sold), now)
  }
}

fn Changes.between(last: Terms, now: Terms) -> Changes {
  // Applying them leaves exactly the present terms.
  claim (result.moved else last.period) == now.period
  claim every from: Int {
    result.turn(from, last.allowances.get(from), now.allowances.get(from))
  }

  // Data that has been credited isn't credited again, even if its day has grown.
  claim every from, granted in result.granted { last.allowances.get(from)?.mb != granted.mb }

  claim result.is_empty() == (last == now)

  Changes {
    moved: if now.period == last.period { none } else { now.period },
    canceled: last.allowances.filter((_, allowance) => not now.has_same(allowance)),
    resized: now.allowances.filter((from, allowance) => {
      last.has_same(allowance) and last.allowances[from].day.end != allowance.day.end
    }),
    granted: now.allowances.filter((_, allowance) => not last.has_same(allowance)),
  }
}
