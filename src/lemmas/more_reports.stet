// Compares two runs, of which one has all of the other's outages.
import ../downtime { Downtime, Span, covers }
import ../extension { Extension }
import ../plan { Plan }
import ../promise { Promise, is_due }
import ../queue { Queue }
import ../service { has_no_more_minutes, is_usable, usable_minutes_grow }
import ../window { Window }

// More reports never bring an expiry forward, even if the run with fewer isn't given as the last.
pub proof fn more_reports_never_shorten(
  queue: Queue,
  night: Window,
  fewer: Downtime,
  more: Downtime,
  promises: [Promise?],
) {
  require promises.size == queue.bundles.size
  require every minute: Int {
    not covers(fewer.spans, minute) or covers(more.spans, minute)
  }

  claim if queue.extend(night, fewer, promises) returns with_fewer
      and queue.extend(night, more, promises) returns with_more {
    every at in 0..queue.bundles.size { with_fewer[at].extended.end <= with_more[at].extended.end }
  }

  if queue.extend(night, fewer, promises) returns with_fewer
      and queue.extend(night, more, promises) returns with_more {
    queue_ends_no_sooner(
      queue, night, fewer, more, promises, with_fewer, with_more, queue.bundles.size,
    )
  }
}

proof fn queue_ends_no_sooner(
  queue: Queue,
  night: Window,
  fewer: Downtime,
  more: Downtime,
  promises: [Promise?],
  with_fewer: [Extension],
  with_more: [Extension],
  count: Int,
) {
  require every minute: Int {
    not covers(fewer.spans, minute) or covers(more.spans, minute)
  }

  require promises.size == queue.bundles.size
  require queue.extend(night, fewer, promises) returns first and first == with_fewer
  require queue.extend(night, more, promises) returns second and second == with_more
  require 0 <= count <= queue.bundles.size
  claim every at in 0..count {
    with_fewer[at].sold == with_more[at].sold
      and with_fewer[at].extended.end <= with_more[at].extended.end
  }

  decreases count

  if count > 0 {
    at = count - 1
    queue_ends_no_sooner(queue, night, fewer, more, promises, with_fewer, with_more, at)
    plan = queue.bundles[at].plan
    ends_no_sooner(
      plan,
      plan.window(night),
      fewer.spans,
      more.spans,
      promises[at],
      with_fewer[at],
      with_more[at],
    )
  }
}

// With no earlier start and no more service, a bundle can't end sooner.
pub proof fn ends_no_sooner(
  plan: Plan,
  window: Window,
  fewer: [Span],
  more: [Span],
  promise: Promise?,
  with_fewer: Extension,
  with_more: Extension,
) {
  require every minute: Int {
    not is_usable(window, more, minute) or is_usable(window, fewer, minute)
  }

  require is_due(with_fewer, promise, plan, window, fewer)
    and is_due(with_more, promise, plan, window, more)
  require with_fewer.sold == with_more.sold
    and with_fewer.extended.start <= with_more.extended.start
  claim with_fewer.extended.end <= with_more.extended.end

  step = if plan.kind == :midnight { 1440 } else { 1 }
  has_minutes_at = if with_more.is_fair(plan, window, more) {
    with_more.extended.end
  } else {
    with_more.extended.end - 1 - (with_more.extended.end - 1).floor_mod(step)
  }

  has_no_more_minutes(
    window, fewer, more, with_fewer.extended.start, with_more.extended.start, has_minutes_at,
  )
  usable_minutes_grow(
    window,
    fewer,
    with_fewer.extended.start,
    has_minutes_at,
    with_fewer.extended.end - step,
  )
}
