// The results as CSV, for the carrier's other systems.
import csv
import ./calendar { format }
import ./notice
import ./settlement { Settlement }

pub table Table | header: Str {
  expiries      | "customer,bundle,old_start,old_expiry,new_start,new_expiry,sold_minutes,lost_minutes,restored_days"
  allowances    | "customer,bundle,from,until,mb"
  notices       | "customer,notice"
}

// One customer's rows.
pub fn Table.rows(self, settlement: Settlement) -> Text {
  var writer = csv.Writer.for_programs(',', line_ending: :lf)
  match self {
    :expiries => write_expiries(edit writer, settlement)
    :allowances => write_allowances(edit writer, settlement)
    :notices => writer.write_row([settlement.customer, notice.for_customer(settlement)])
  }

  writer.take_text()
}

fn write_expiries(edit writer: csv.Writer, settlement: Settlement) {
  // There's one row for each bundle, in order.
  claim csv.Writer.write_row.calls.size == settlement.outcomes.size
  claim before csv.Writer.write_row(_, cells) {
    settlement.outcomes.get(csv.Writer.write_row.calls.size) is some(outcome)
      and cells.get(0) == settlement.customer
      and cells.get(1) == outcome.bundle.id
  }

  for outcome in settlement.outcomes {
    extension = outcome.extension
    writer.write_row([
      settlement.customer,
      outcome.bundle.id,
      format(extension.sold.start),
      format(extension.sold.end),
      format(extension.extended.start),
      format(extension.extended.end),
      "{extension.sold_minutes}",
      "{extension.lost_minutes}",
      "{extension.restored_days.size}",
    ])
  }
}

fn write_allowances(edit writer: csv.Writer, settlement: Settlement) {
  for outcome in settlement.outcomes {
    daily_mb = outcome.bundle.plan.daily_mb else continue
    for day in outcome.extension.restored_days {
      writer.write_row([
        settlement.customer,
        outcome.bundle.id,
        format(day.start),
        format(day.end),
        "{daily_mb}",
      ])
    }
  }
}
