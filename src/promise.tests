import ./samples { at, data_for, down, span }

fn extend_from(start: Str, plan: Plan, reports: [(Str, Str)], promise: Promise) -> Extension {
  extend_as_promised(plan, samples.night, down(reports), at(start), at(start), promise)
}

const one_day = Plan { kind: :hours, length: 24, daily_mb: 500 }

test "a bundle keeps the promised expiry and lost minutes only if it would end earlier" {
  (expiry, end, lost_minutes) =
    each(("02 09:59", "02 10:00", 120), ("02 10:00", "02 10:00", 120), ("02 10:01", "02 10:01", 7))
  promise = Promise { expiry: at(expiry), lost_minutes: 7 }
  result = extend_from("01 08:00", one_day, [("01 10:00", "01 12:00")], promise)
  expect result.extended == span("01 08:00", end) and result.lost_minutes == lost_minutes
}

test "allowances follow the present reports, up to the kept expiry" {
  promise = Promise { expiry: at("04 20:00"), lost_minutes: 60 * 60 }
  expect extend_from("01 08:00", one_day, [("03 08:00", "04 09:00")], promise) == Extension {
    sold: span("01 08:00", "02 08:00"),
    extended: span("01 08:00", "04 20:00"),
    sold_minutes: 1440,
    lost_minutes: 60 * 60,
    allowances: [data_for("02 08:00", "03 08:00", 500), data_for("04 08:00", "04 20:00", 500)],
  }
}

test "a night bundle keeps its extra night, though service came back by dusk" {
  plan = Plan { kind: :night, length: 1 }
  promise = Promise { expiry: at("03 06:00"), lost_minutes: 480 }
  result = extend_from("01 12:00", plan, [("01 14:00", "01 20:00")], promise)
  expect result.extended.end == at("03 06:00") and result.lost_minutes == 480
  expect result.allowances.is_empty()
}
