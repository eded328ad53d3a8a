// What the carrier's systems hold for one purchase: when it runs, and its restored allowances.
import ./allowance { Allowance }
import ./downtime { Span }
import ./extension { Extension }

pub type Terms { pub readonly period: Span, pub readonly allowances: Map<Int, Allowance> }
  // Each allowance is under the minute at which it starts.
  claim every from, allowance in @allowances { allowance.day.start == from }

pub fn Terms.without_allowances(period: Span) -> Terms { Terms { period, allowances: Map() } }

pub fn Terms.add(edit self, allowance: Allowance) { @allowances[allowance.day.start] = allowance }

pub fn Terms.of(extension: Extension) -> Terms {
  claim result.period == extension.extended

  // It has an allowance for each restored day, and no other.
  claim every allowance in extension.allowances { result.allowances.has(allowance.day.start) }
  claim every _, allowance in result.allowances { extension.allowances.has(allowance) }

  var terms = Terms.without_allowances(extension.extended)
  for allowance in extension.allowances { terms.add(allowance) }
  terms
}

// An allowance is still the same one if only its end has changed.
pub fn Terms.has_same(self, allowance: Allowance) -> Bool {
  @allowances.get(allowance.day.start)?.mb == allowance.mb
}
