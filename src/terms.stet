// What the carrier's systems hold for one purchase: when it runs, and its restored allowances.
import ./downtime { Span }
import ./extension { Extension }
import ./plan { Megabytes, Plan }

pub data Allowance { until: Int, mb: Megabytes }

// Each allowance is under the minute at which it starts.
pub data Terms { period: Span, allowances: Map<Int, Allowance> = Map() }

pub fn Terms.of(plan: Plan, extension: Extension) -> Terms {
  claim result.period == extension.extended

  // It has an allowance for each restored day, and no other.
  claim plan.daily_mb is none
    or every day in extension.restored_days { result.allowances.has(day.start) }

  claim every from, allowance in result.allowances {
    allowance.mb == plan.daily_mb
      and any day in extension.restored_days { day.start == from and day.end == allowance.until }
  }

  var terms = Terms { period: extension.extended }
  mb = plan.daily_mb else return terms
  for day in extension.restored_days {
    terms.allowances[day.start] = Allowance { until: day.end, mb }
  }

  terms
}

// An allowance is still the same one if only its end has changed.
pub fn Terms.has_same(self, from: Int, allowance: Allowance) -> Bool {
  @allowances.get(from)?.mb == allowance.mb
}
