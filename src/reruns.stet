// What can and can't change when the command is run again, with more reports or other names.
import ./allowance { is_day_with_service }
import ./downtime { Downtime, Span, covers }
import ./extension { Extension, extend, minutes_lost, usable_minutes_grow }
import ./plan { Plan }
import ./promise { Promise, is_due }
import ./queue { Queue }
import ./service { is_usable, usable_minutes }
import ./window { Window }

// More reports never bring an expiry forward, even if the run with fewer isn't given as the last.
pub proof fn more_reports_never_shorten(
  queue: Queue,
  night: Window,
  fewer: Downtime,
  more: Downtime,
  promises: [Promise?],
) {
  require promises.size == queue.bundles.size
  require every minute: Int {
    not covers(fewer.spans, minute) or covers(more.spans, minute)
  }

  claim if queue.extend(night, fewer, promises) returns told
      and queue.extend(night, more, promises) returns now {
    every at in 0..queue.bundles.size { told[at].extended.end <= now[at].extended.end }
  }

  if queue.extend(night, fewer, promises) returns told
      and queue.extend(night, more, promises) returns now {
    queue_ends_no_sooner(queue, night, fewer, more, promises, told, now, queue.bundles.size)
  }
}

proof fn queue_ends_no_sooner(
  queue: Queue,
  night: Window,
  fewer: Downtime,
  more: Downtime,
  promises: [Promise?],
  told: [Extension],
  now: [Extension],
  count: Int,
) {
  require every minute: Int {
    not covers(fewer.spans, minute) or covers(more.spans, minute)
  }

  require promises.size == queue.bundles.size
  require queue.extend(night, fewer, promises) returns first and first == told
  require queue.extend(night, more, promises) returns second and second == now
  require 0 <= count <= queue.bundles.size
  claim every at in 0..count {
    told[at].sold == now[at].sold and told[at].extended.end <= now[at].extended.end
  }

  decreases count

  if count > 0 {
    at = count - 1
    queue_ends_no_sooner(queue, night, fewer, more, promises, told, now, at)
    plan = queue.bundles[at].plan
    ends_no_sooner(
      plan,
      plan.window(night),
      fewer.spans,
      more.spans,
      promises[at],
      told[at],
      now[at],
    )
  }
}

// With no earlier start and no more service, a bundle can't end sooner.
proof fn ends_no_sooner(
  plan: Plan,
  window: Window,
  fewer: [Span],
  more: [Span],
  promise: Promise?,
  told: Extension,
  now: Extension,
) {
  require every minute: Int {
    not is_usable(window, more, minute) or is_usable(window, fewer, minute)
  }

  require is_due(told, promise, plan, window, fewer) and is_due(now, promise, plan, window, more)
  require told.sold == now.sold and told.extended.start <= now.extended.start
  claim told.extended.end <= now.extended.end

  step = if plan.kind == :midnight { 1440 } else { 1 }
  has_minutes_at = if now.is_fair(plan, window, more) {
    now.extended.end
  } else {
    now.extended.end - 1 - (now.extended.end - 1).floor_mod(step)
  }

  has_no_more_minutes(window, fewer, more, told.extended.start, now.extended.start, has_minutes_at)
  usable_minutes_grow(window, fewer, told.extended.start, has_minutes_at, told.extended.end - step)
}

proof fn has_no_more_minutes(
  window: Window,
  fewer: [Span],
  more: [Span],
  from: Int,
  later: Int,
  to: Int,
) {
  require every minute: Int {
    not is_usable(window, more, minute) or is_usable(window, fewer, minute)
  }

  require from <= later
  claim usable_minutes(window, more, later, to) <= usable_minutes(window, fewer, from, to)
  decreases max(to - later, 0)

  if later < to {
    has_no_more_minutes(window, fewer, more, from, later, to - 1)
  }
}

// Whatever hits a night bundle's nights, adding or removing daytime outages changes nothing for it.
pub proof fn daytime_outages_make_no_difference(
  plan: Plan,
  night: Window,
  one: Downtime,
  other: Downtime,
  sold_start: Int,
  start: Int,
) {
  require plan.kind == :night and sold_start <= start
  require every minute: Int {
    not night.is_open(minute) or covers(one.spans, minute) == covers(other.spans, minute)
  }

  claim if extend(plan, night, one, sold_start, start) returns first
      and extend(plan, night, other, sold_start, start) returns second {
    first.extended == second.extended
      and first.lost_minutes == second.lost_minutes
      and every day in first.restored_days { second.restored_days.has(day) }
  }

  if extend(plan, night, one, sold_start, start) returns first
      and extend(plan, night, other, sold_start, start) returns second {
    window = plan.window(night)
    ends_no_sooner(plan, window, one.spans, other.spans, none, first, second)
    ends_no_sooner(plan, window, other.spans, one.spans, none, second, first)
    loses_the_same(window, one.spans, other.spans, first.sold_minutes, start, first.extended.end)
  }
}

proof fn loses_the_same(window: Window, one: [Span], other: [Span], owed: Int, from: Int, to: Int) {
  require every minute: Int {
    not window.is_open(minute) or covers(one, minute) == covers(other, minute)
  }

  claim usable_minutes(window, one, from, to) == usable_minutes(window, other, from, to)
  claim minutes_lost(window, one, owed, from, to) == minutes_lost(window, other, owed, from, to)
  decreases max(to - from, 0)

  if from < to { loses_the_same(window, one, other, owed, from, to - 1) }
}

// What a purchase is called never changes its times or allowances.
pub proof fn names_make_no_difference(
  one: Queue,
  other: Queue,
  night: Window,
  downtime: Downtime,
  promises: [Promise?],
) {
  require one.start == other.start and one.bundles.size == other.bundles.size == promises.size
  require every at, bundle in one.bundles { bundle.plan == other.bundles[at].plan }
  claim if one.extend(night, downtime, promises) returns first
      and other.extend(night, downtime, promises) returns second {
    first == second
  }

  if one.extend(night, downtime, promises) returns first
      and other.extend(night, downtime, promises) returns second {
    extends_the_same(one, other, night, downtime, promises, first, second, one.bundles.size)
  }
}

proof fn extends_the_same(
  one: Queue,
  other: Queue,
  night: Window,
  downtime: Downtime,
  promises: [Promise?],
  first: [Extension],
  second: [Extension],
  count: Int,
) {
  require one.start == other.start and 0 <= count <= one.bundles.size == other.bundles.size
  require promises.size == one.bundles.size
  require every at, bundle in one.bundles { bundle.plan == other.bundles[at].plan }
  require one.extend(night, downtime, promises) returns ones and ones == first
  require other.extend(night, downtime, promises) returns others and others == second
  claim every at in 0..count { first[at] == second[at] }
  decreases count

  if count > 0 {
    extends_the_same(one, other, night, downtime, promises, first, second, count - 1)
  }
}
