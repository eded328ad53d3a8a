import ./samples { night }
import ./window { all_day }

fn down_in_hours(pairs: [(Int, Int)]) -> Downtime {
  Downtime.of(pairs.map(((start, end)) => Span { start: start * 60, end: end * 60 }))
}

test "an outage in the extension is made up too" {
  expect time_after_using(all_day, down_in_hours([(1, 3), (5, 8)]), 0, 4 * 60) == 9 * 60
}

test "outages that only touch a bundle's ends cost it nothing" {
  expect time_after_using(all_day, down_in_hours([(-2, 0), (4, 8)]), 0, 4 * 60) == 4 * 60
}

test "a bundle that starts in an outage loses only the rest of it" {
  expect time_after_using(all_day, down_in_hours([(-5, 2)]), 0, 60) == 3 * 60
}

test "only the night's part of an outage counts at night" {
  expect time_after_using(night, down_in_hours([(6, 22)]), 0, 14 * 60) == 30 * 60
  expect time_after_using(night, down_in_hours([(12, 23)]), 0, 14 * 60) == 47 * 60
}
