import ./downtime { Span }
import ./samples { at, data_for, down, night, span }

fn queue_of(start: Str, plans: [Plan]) -> Queue {
  Queue {
    start: at(start),
    bundles: plans.map(plan => Bundle { id: "{plan.kind}", name: "Promo", plan }),
  }
}

fn Queue.extend_once(self, downtime: Downtime) -> List<Extension> {
  @extend(night, downtime, @bundles.map(_ => none))
}

const one_day = Plan { kind: :hours, length: 24 }

test "a delay passes down the queue, and grows with each outage" {
  downtime = down([("01 10:00", "01 12:00"), ("03 09:00", "03 10:00")])
  result = queue_of("01 08:00", [one_day, one_day, one_day]).extend_once(downtime)
  expect result.map(each => each.extended)
    == [span("01 08:00", "02 10:00"), span("02 10:00", "03 11:00"), span("03 11:00", "04 11:00")]
  expect result.map(each => each.lost_minutes) == [120, 60, 0]
}

test "an outage across two bundles' boundary is made up once" {
  result = queue_of("01 08:00", [one_day, one_day]).extend_once(down([("02 07:00", "02 09:00")]))
  expect result.map(each => each.lost_minutes) == [120, 0]
  expect result[1].extended.end == at("03 10:00")
}

test "a delayed midnight bundle keeps the minutes that it was sold with" {
  plans = [one_day, Plan { kind: :midnight, length: 1, daily_mb: 100 }]
  result = queue_of("01 08:00", plans).extend_once(down([("01 10:00", "01 12:00")]))
  expect result[1].sold == span("02 08:00", "03 00:00")
  expect result[1].extended == span("02 10:00", "04 00:00")
  expect result[1].allowances == [data_for("03 00:00", "04 00:00", 100)]
}

test "a daytime delay can spread a night bundle's lost minutes over one more added day" {
  queue = queue_of("01 09:00", [
    Plan { kind: :hours, length: 12 },
    Plan { kind: :night, length: 1, daily_mb: 500 },
  ])
  nights = down([("02 01:00", "02 03:00"), ("02 22:00", "03 06:00")])
  with_daytime = Downtime.of(nights.spans + [span("01 10:00", "01 12:00")])
  on_time = queue.extend_once(nights)[1]
  delayed = queue.extend_once(with_daytime)[1]
  expect on_time.lost_minutes == 600 and delayed.lost_minutes == 600
  expect on_time.allowances == [data_for("03 21:00", "04 00:00", 500)]
  expect delayed.allowances
    == [data_for("02 23:00", "03 23:00", 500), data_for("03 23:00", "04 01:00", 500)]
}

test "a longer delay can leave a midnight bundle with fewer added days" {
  queue = queue_of("01 08:00", [one_day, Plan { kind: :midnight, length: 1, daily_mb: 100 }])
  expect queue.extend_once(down([("01 10:00", "01 12:00")]))[1].allowances.size == 1
  expect queue.extend_once(down([("01 10:00", "02 10:00")]))[1].allowances.size == 0
}

test "a bundle that would outlast the calendar is refused" {
  queue = queue_of("01 08:00", [one_day, Plan { kind: :night, length: 87_658_200 }])
  expect queue.extend_once(down([])) fails PastCalendar { bundle: "night" }
}

test "a bundle may end in the calendar's last minute, but can't be extended past it" {
  start = calendar.parse("9999-12-30 23:59") else panic("not a time")
  queue = Queue { start, bundles: [Bundle { id: "Last", name: "Promo", plan: one_day }] }
  expect calendar.format(queue.extend_once(down([]))[0].extended.end) == "9999-12-31 23:59"
  expect queue.extend_once(Downtime.of([Span { start, end: start + 1 }])) fails PastCalendar {
    bundle: "Last",
  }
}

test "the bundle behind a kept expiry starts then, and is still owed all its minutes" {
  promises: List<Promise?> = [
    Promise { expiry: at("03 02:00"), lost_minutes: 18 * 60 },
    Promise { expiry: at("04 02:00"), lost_minutes: 0 },
  ]
  downtime = down([("01 14:00", "01 20:00"), ("03 10:00", "03 13:00")])
  result = queue_of("01 08:00", [one_day, one_day]).extend(night, downtime, promises)
  expect result.map(each => each.extended)
    == [span("01 08:00", "03 02:00"), span("03 02:00", "04 05:00")]
  expect result.map(each => each.lost_minutes) == [18 * 60, 180]
}
