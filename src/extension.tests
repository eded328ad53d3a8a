import ./samples { at, data_for, down, span }

fn extend_from(start: Str, plan: Plan, reports: [(Str, Str)]) -> Extension {
  extend(plan, samples.night, down(reports), at(start), at(start))
}

const one_day = Plan { kind: :hours, length: 24 }
const two_midnights = Plan { kind: :midnight, length: 2 }
const two_nights = Plan { kind: :night, length: 2 }

test "an hours bundle is extended by what it lost, counting overlaps once" {
  reports = [("01 10:00", "01 12:00"), ("01 11:00", "01 13:30")]
  expect extend_from("01 08:00", one_day, reports) == Extension {
    sold: span("01 08:00", "02 08:00"),
    extended: span("01 08:00", "02 11:30"),
    sold_minutes: 1440,
    lost_minutes: 210,
    allowances: [],
  }
}

test "an outage in the extension extends it again" {
  result = extend_from("01 08:00", one_day, [("01 10:00", "01 12:00"), ("02 09:00", "02 14:00")])
  expect result.extended.end == at("02 15:00") and result.lost_minutes == 7 * 60
}

test "a midnight bundle runs to a later midnight" {
  result = extend_from("01 18:00", two_midnights, [("02 10:00", "02 10:01")])
  expect result.sold.end == at("03 00:00") and result.extended.end == at("04 00:00")
  expect result.sold_minutes == 30 * 60 and result.lost_minutes == 1
}

test "an outage in what's left of the added day costs a midnight bundle nothing" {
  reports = [("02 10:00", "02 11:00"), ("03 01:00", "05 00:00")]
  result = extend_from("01 18:00", two_midnights, reports)
  expect result.extended.end == at("04 00:00") and result.lost_minutes == 60
}

test "a midnight bundle that starts at midnight has whole days" {
  expect extend_from("01 00:00", two_midnights, []).extended.end == at("03 00:00")
}

test "a night bundle gains nothing from a daytime outage" {
  result = extend_from("01 20:00", two_nights, [("02 06:00", "02 22:00")])
  expect result.extended.end == at("03 06:00") and result.lost_minutes == 0
}

test "a night bundle gets its lost minutes back at night" {
  result = extend_from("01 20:00", two_nights, [("02 05:00", "02 22:30")])
  expect result.extended.end == at("03 23:30") and result.lost_minutes == 90
}

test "a night bundle that starts in the night still has whole nights' minutes" {
  expect extend_from("01 23:00", two_nights, []).sold.end == at("03 23:00")
}

test "each added day gets an allowance, unless it has no service" {
  plan = Plan { kind: :hours, length: 48, daily_mb: 500 }
  result = extend_from("01 08:00", plan, [("01 20:00", "04 10:00")])
  expect result.allowances
    == [data_for("04 08:00", "05 08:00", 500), data_for("05 08:00", "05 22:00", 500)]
}

test "an extension within the last sold day adds no allowance" {
  plan = Plan { kind: :hours, length: 36, daily_mb: 500 }
  expect extend_from("01 08:00", plan, [("01 10:00", "01 22:00")]).allowances.is_empty()
}

test "a midnight bundle's added allowance runs from midnight" {
  plan = Plan { ..two_midnights, daily_mb: 500 }
  result = extend_from("01 18:00", plan, [("02 10:00", "02 11:00")])
  expect result.allowances == [data_for("03 00:00", "04 00:00", 500)]
}

test "a night bundle that's only delayed gets no more allowances" {
  plan = Plan { ..two_nights, daily_mb: 500 }
  result =
    extend(plan, samples.night, down([("02 08:00", "02 12:00")]), at("01 20:00"), at("01 23:00"))
  expect result.extended.end == at("03 23:00") and result.allowances.is_empty()
}
