fn spans_of(pairs: [(Int, Int)]) -> List<Span> { pairs.map(((start, end)) => Span { start, end }) }

fn downtime_of(pairs: [(Int, Int)]) -> Downtime { Downtime.of(spans_of(pairs)) }

test "reports that overlap, repeat, nest or touch become one span" {
  downtime = downtime_of([(50, 60), (10, 30), (20, 40), (10, 30), (12, 14), (40, 45)])
  expect downtime.spans == spans_of([(10, 45), (50, 60)])
}

test "a town with no reports is never down" { expect downtime_of([]).spans.is_empty() }
