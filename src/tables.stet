// The results as CSV, for the carrier's other systems.
import csv
import ./calendar { format }
import ./changes { Changes }
import ./last_run { LastRun }
import ./notice
import ./settlement { Settlement }

pub table Table | header: Str {
  expiries      | "customer,bundle,old_start,old_expiry,new_start,new_expiry,sold_minutes,lost_minutes,restored_days"
  allowances    | "customer,bundle,from,until,mb"
  notices       | "customer,notice"
  changes       | "customer,bundle,action,from,until,mb"
}

// One customer's rows.
pub fn Table.rows(self, settlement: Settlement, last_run: LastRun?, is_sms: Bool) -> Text {
  claim if self == :notices {
    write_notices.calls.size == 1 and write_notices(_, settlement, last_run, is_sms) called
  }

  var writer = csv.Writer.for_programs(',', line_ending: :lf)
  match self {
    :expiries => write_expiries(edit writer, settlement)
    :allowances => write_allowances(edit writer, settlement)
    :notices => write_notices(edit writer, settlement, last_run, is_sms)
    :changes => write_changes(edit writer, settlement, last_run)
  }

  writer.take_text()
}

pub proof fn sms_changes_only_notices(table: Table, settlement: Settlement, last_run: LastRun?) {
  require table != :notices

  claim table.rows(settlement, last_run, true) == table.rows(settlement, last_run, false)
}

fn write_expiries(edit writer: csv.Writer, settlement: Settlement) {
  // There's one row for each bundle, in order.
  claim csv.Writer.write_row.calls.size == settlement.outcomes.size
  claim before csv.Writer.write_row(_, cells) {
    settlement.outcomes.get(csv.Writer.write_row.calls.size) is some(outcome)
      and cells.get(0) == settlement.customer
      and cells.get(1) == outcome.bundle.id
  }

  for outcome in settlement.outcomes {
    extension = outcome.extension
    writer.write_row([
      settlement.customer,
      outcome.bundle.id,
      format(extension.sold.start),
      format(extension.sold.end),
      format(extension.extended.start),
      format(extension.extended.end),
      "{extension.sold_minutes}",
      "{extension.lost_minutes}",
      "{extension.allowances.size}",
    ])
  }
}

fn write_allowances(edit writer: csv.Writer, settlement: Settlement) {
  for outcome in settlement.outcomes {
    for allowance in outcome.extension.allowances {
      writer.write_row([
        settlement.customer,
        outcome.bundle.id,
        format(allowance.day.start),
        format(allowance.day.end),
        "{allowance.mb}",
      ])
    }
  }
}

fn write_notices(
  edit writer: csv.Writer,
  settlement: Settlement,
  last_run: LastRun?,
  is_sms: Bool,
) {
  // Whether a customer is texted doesn't depend on `is_sms`.
  claim (csv.Writer.write_row.calls.size > 0) == notice.should_text(settlement, last_run)

  // Each of their texts has one row, in order.
  claim if notice.should_text(settlement, last_run) {
    csv.Writer.write_row.calls.size == notice.texts(settlement, is_sms).size
  }

  claim before csv.Writer.write_row(_, cells) {
    notice.texts(settlement, is_sms).get(csv.Writer.write_row.calls.size) is some(text)
      and cells.get(0) == settlement.customer
      and cells.get(1) == text
  }

  if not notice.should_text(settlement, last_run) { return }
  for text in notice.texts(settlement, is_sms) { writer.write_row([settlement.customer, text]) }
}

fn write_changes(edit writer: csv.Writer, settlement: Settlement, last_run: LastRun?) {
  for outcome in settlement.outcomes {
    changes = Changes.since(last_run, settlement.customer, outcome)
    write_purchase_changes(edit writer, settlement.customer, outcome.bundle.id, changes)
  }
}

fn write_purchase_changes(edit writer: csv.Writer, customer: Str, id: Str, changes: Changes) {
  if changes.moved is some(period) {
    writer.write_row([customer, id, "move", format(period.start), format(period.end), ""])
  }

  actions = [("cancel", changes.canceled), ("resize", changes.resized), ("grant", changes.granted)]
  for (action, allowances) in actions {
    for from in allowances.keys().sorted() {
      allowance = allowances[from]
      writer.write_row([
        customer,
        id,
        action,
        format(allowance.day.start),
        format(allowance.day.end),
        "{allowance.mb}",
      ])
    }
  }
}
