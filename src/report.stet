// All of one customer's results, laid out for a person to read.
import ./calendar { format }
import ./downtime { Span }
import ./notice
import ./settlement { Outcome, Settlement }

pub fn for_customer(settlement: Settlement) -> Text {
  bundles = settlement.outcomes.map(outcome => describe(outcome)).join("")
  "{settlement.customer}, {settlement.town}\n{bundles}  Notice: {notice.for_customer(settlement)}\n"
}

fn describe(outcome: Outcome) -> Text {
  extension = outcome.extension
  if extension.extended == extension.sold {
    return "  {outcome.bundle.name}: unchanged, expires {format(extension.sold.end)}\n"
  }

  change = if extension.lost_minutes == 0 {
    "delayed"
  } else {
    "lost {notice.duration(extension.lost_minutes)}"
  }

  var lines = "  {outcome.bundle.name}: {change}\n"
  lines.add("    was  {period(extension.sold)}\n")
  lines.add("    now  {period(extension.extended)}\n")
  if outcome.bundle.plan.daily_mb is some(daily_mb) {
    for day in extension.restored_days { lines.add("    plus {daily_mb} MB for {period(day)}\n") }
  }

  lines
}

fn period(span: Span) -> Text { "{format(span.start)} to {format(span.end)}" }
