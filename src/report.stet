// All of one customer's results, laid out for a person to read.
import ./allowance { Allowance }
import ./calendar { format }
import ./downtime { Span }
import ./notice
import ./queue { Bundle }
import ./settlement { Outcome, Settlement }

pub fn for_customer(settlement: Settlement, is_sms: Bool) -> Text {
  claim every outcome in settlement.outcomes { result.contains(describe(outcome)) }
  claim every text in notice.texts(settlement, is_sms) { result.contains(notice_line(text)) }

  bundles = settlement.outcomes.map(outcome => describe(outcome)).join("")
  notices = notice.texts(settlement, is_sms).map(text => notice_line(text)).join("")
  "{settlement.customer}, {settlement.town}\n{bundles}{notices}"
}

fn notice_line(text: Str) -> Text { "  Notice: {text}\n" }

fn describe(outcome: Outcome) -> Text {
  // The entry of a bundle that has changed ends with a line for each of its restored allowances.
  claim if not outcome.extension.is_as_sold() {
    result.bytes.ends_with(
      outcome.extension.allowances.flat_map(allowance => allowance_line(allowance).bytes)
    )
  }

  extension = outcome.extension
  if not extension.has_changed() {
    return "  {title(outcome.bundle)}: unchanged, expires {format(extension.sold.end)}\n"
  }

  change = if extension.lost_minutes == 0 {
    "delayed"
  } else {
    "lost {notice.duration(extension.lost_minutes)}"
  }

  var lines = "  {title(outcome.bundle)}: {change}\n"
  lines.add("    was  {period(extension.sold)}\n")
  lines.add("    now  {period(extension.extended)}\n")
  spec heading = lines
  for at, allowance in extension.allowances {
    invariant lines.bytes
      == heading.bytes + extension.allowances[..at].flat_map(each => allowance_line(each).bytes)

    lines.add(allowance_line(allowance))
  }

  lines
}

fn title(bundle: Bundle) -> Text {
  if bundle.id == bundle.name { bundle.name } else { "{bundle.name} ({bundle.id})" }
}

fn allowance_line(allowance: Allowance) -> Text {
  "    plus {allowance.mb} MB for {period(allowance.day)}\n"
}

fn period(span: Span) -> Text { "{format(span.start)} to {format(span.end)}" }
