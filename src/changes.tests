import ./samples { at, data_for, span }

fn allowances(days: [(Str, Str, Int)]) -> Map<Int, Allowance> {
  Map.of(days, ((from, until, mb)) => (at(from), data_for(from, until, mb)))
}

fn terms_of(period: Span, days: Map<Int, Allowance>) -> Terms {
  var result = Terms.without_allowances(period)
  for _, allowance in days { result.add(allowance) }
  result
}

const told = terms_of(
  span("01 08:00", "05 02:00"),
  allowances([("03 08:00", "04 08:00", 500), ("04 08:00", "05 02:00", 500)]),
)

test "the same terms need no changes" { expect Changes.between(told, told).is_empty() }

test "a start that moves is a change, even with the same expiry" {
  period = span("01 09:00", "05 02:00")
  expect Changes.between(told, terms_of(period, told.allowances))
    == Changes { moved: period, canceled: Map(), resized: Map(), granted: Map() }
}

test "a day that's gone is canceled, one that grew is resized, and a new one is granted" {
  now = terms_of(
    span("01 08:00", "05 10:00"),
    allowances([("04 08:00", "05 08:00", 500), ("05 08:00", "05 10:00", 500)]),
  )

  expect Changes.between(told, now) == Changes {
    moved: now.period,
    canceled: allowances([("03 08:00", "04 08:00", 500)]),
    resized: allowances([("04 08:00", "05 08:00", 500)]),
    granted: allowances([("05 08:00", "05 10:00", 500)]),
  }
}

test "an allowance of another size is another allowance" {
  larger = allowances([("03 08:00", "04 08:00", 600), ("04 08:00", "05 01:00", 600)])
  expect Changes.between(told, terms_of(told.period, larger))
    == Changes { moved: none, canceled: told.allowances, resized: Map(), granted: larger }
}
