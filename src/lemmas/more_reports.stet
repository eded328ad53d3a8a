// Compares two runs, of which one has all of the other's outages.
import ../downtime { Downtime, Span, covers }
import ../extension { Extension }
import ../plan { Plan }
import ../promise { Promise, is_due }
import ../queue { Queue }
import ../service { has_no_more_minutes, is_usable, usable_minutes_grow }
import ../window { Window }

// More reports never bring an expiry forward, even if the run with fewer isn't given as the last.
pub proof fn more_reports_never_shorten(
  queue: Queue,
  night: Window,
  fewer: Downtime,
  more: Downtime,
  promises: [Promise?],
) {
  require promises.size == queue.bundles.size
  require every minute: Int {
    not covers(fewer.spans, minute) or covers(more.spans, minute)
  }

  claim if queue.extend(night, fewer, promises) returns told
      and queue.extend(night, more, promises) returns now {
    every at in 0..queue.bundles.size { told[at].extended.end <= now[at].extended.end }
  }

  if queue.extend(night, fewer, promises) returns told
      and queue.extend(night, more, promises) returns now {
    queue_ends_no_sooner(queue, night, fewer, more, promises, told, now, queue.bundles.size)
  }
}

proof fn queue_ends_no_sooner(
  queue: Queue,
  night: Window,
  fewer: Downtime,
  more: Downtime,
  promises: [Promise?],
  told: [Extension],
  now: [Extension],
  count: Int,
) {
  require every minute: Int {
    not covers(fewer.spans, minute) or covers(more.spans, minute)
  }

  require promises.size == queue.bundles.size
  require queue.extend(night, fewer, promises) returns first and first == told
  require queue.extend(night, more, promises) returns second and second == now
  require 0 <= count <= queue.bundles.size
  claim every at in 0..count {
    told[at].sold == now[at].sold and told[at].extended.end <= now[at].extended.end
  }

  decreases count

  if count > 0 {
    at = count - 1
    queue_ends_no_sooner(queue, night, fewer, more, promises, told, now, at)
    plan = queue.bundles[at].plan
    ends_no_sooner(
      plan,
      plan.window(night),
      fewer.spans,
      more.spans,
      promises[at],
      told[at],
      now[at],
    )
  }
}

// With no earlier start and no more service, a bundle can't end sooner.
pub proof fn ends_no_sooner(
  plan: Plan,
  window: Window,
  fewer: [Span],
  more: [Span],
  promise: Promise?,
  told: Extension,
  now: Extension,
) {
  require every minute: Int {
    not is_usable(window, more, minute) or is_usable(window, fewer, minute)
  }

  require is_due(told, promise, plan, window, fewer) and is_due(now, promise, plan, window, more)
  require told.sold == now.sold and told.extended.start <= now.extended.start
  claim told.extended.end <= now.extended.end

  step = if plan.kind == :midnight { 1440 } else { 1 }
  has_minutes_at = if now.is_fair(plan, window, more) {
    now.extended.end
  } else {
    now.extended.end - 1 - (now.extended.end - 1).floor_mod(step)
  }

  has_no_more_minutes(window, fewer, more, told.extended.start, now.extended.start, has_minutes_at)
  usable_minutes_grow(window, fewer, told.extended.start, has_minutes_at, told.extended.end - step)
}
