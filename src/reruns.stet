// What can and can't change when the command is run again, with other reports or names, or with
// its own tables.
import ./allowance { Allowance, are_for_days_with_service, end_of_sold_days }
import ./downtime { Downtime, Span, covers }
import ./extension { Extension, extend, minutes_lost }
import ./plan { Plan }
import ./promise { Promise, is_due, is_earned }
import ./queue { Queue }
import ./service { has_no_more_minutes, is_usable, usable_minutes, usable_minutes_grow }
import ./window { Window, rank_is_ordered }

// More reports never bring an expiry forward, even if the run with fewer isn't given as the last.
pub proof fn more_reports_never_shorten(
  queue: Queue,
  night: Window,
  fewer: Downtime,
  more: Downtime,
  promises: [Promise?],
) {
  require promises.size == queue.bundles.size
  require every minute: Int {
    not covers(fewer.spans, minute) or covers(more.spans, minute)
  }

  claim if queue.extend(night, fewer, promises) returns told
      and queue.extend(night, more, promises) returns now {
    every at in 0..queue.bundles.size { told[at].extended.end <= now[at].extended.end }
  }

  if queue.extend(night, fewer, promises) returns told
      and queue.extend(night, more, promises) returns now {
    queue_ends_no_sooner(queue, night, fewer, more, promises, told, now, queue.bundles.size)
  }
}

proof fn queue_ends_no_sooner(
  queue: Queue,
  night: Window,
  fewer: Downtime,
  more: Downtime,
  promises: [Promise?],
  told: [Extension],
  now: [Extension],
  count: Int,
) {
  require every minute: Int {
    not covers(fewer.spans, minute) or covers(more.spans, minute)
  }

  require promises.size == queue.bundles.size
  require queue.extend(night, fewer, promises) returns first and first == told
  require queue.extend(night, more, promises) returns second and second == now
  require 0 <= count <= queue.bundles.size
  claim every at in 0..count {
    told[at].sold == now[at].sold and told[at].extended.end <= now[at].extended.end
  }

  decreases count

  if count > 0 {
    at = count - 1
    queue_ends_no_sooner(queue, night, fewer, more, promises, told, now, at)
    plan = queue.bundles[at].plan
    ends_no_sooner(
      plan,
      plan.window(night),
      fewer.spans,
      more.spans,
      promises[at],
      told[at],
      now[at],
    )
  }
}

// With no earlier start and no more service, a bundle can't end sooner.
proof fn ends_no_sooner(
  plan: Plan,
  window: Window,
  fewer: [Span],
  more: [Span],
  promise: Promise?,
  told: Extension,
  now: Extension,
) {
  require every minute: Int {
    not is_usable(window, more, minute) or is_usable(window, fewer, minute)
  }

  require is_due(told, promise, plan, window, fewer) and is_due(now, promise, plan, window, more)
  require told.sold == now.sold and told.extended.start <= now.extended.start
  claim told.extended.end <= now.extended.end

  step = if plan.kind == :midnight { 1440 } else { 1 }
  has_minutes_at = if now.is_fair(plan, window, more) {
    now.extended.end
  } else {
    now.extended.end - 1 - (now.extended.end - 1).floor_mod(step)
  }

  has_no_more_minutes(window, fewer, more, told.extended.start, now.extended.start, has_minutes_at)
  usable_minutes_grow(window, fewer, told.extended.start, has_minutes_at, told.extended.end - step)
}

// Whatever hits a night bundle's nights, adding or removing daytime outages changes nothing for it.
pub proof fn daytime_outages_make_no_difference(
  plan: Plan,
  night: Window,
  one: Downtime,
  other: Downtime,
  sold_start: Int,
  start: Int,
) {
  require plan.kind == :night and sold_start <= start
  require every minute: Int {
    not night.is_open(minute) or covers(one.spans, minute) == covers(other.spans, minute)
  }

  claim if extend(plan, night, one, sold_start, start) returns first
      and extend(plan, night, other, sold_start, start) returns second {
    first.extended == second.extended
      and first.lost_minutes == second.lost_minutes
      and every each in first.allowances { second.allowances.has(each) }
  }

  if extend(plan, night, one, sold_start, start) returns first
      and extend(plan, night, other, sold_start, start) returns second {
    window = plan.window(night)
    ends_no_sooner(plan, window, one.spans, other.spans, none, first, second)
    ends_no_sooner(plan, window, other.spans, one.spans, none, second, first)
    loses_the_same(window, one.spans, other.spans, first.sold_minutes, start, first.extended.end)
    if plan.daily_mb is some(mb) {
      (from, end) = (end_of_sold_days(plan, start), first.extended.end)
      has_the_same_allowances(
        first.allowances, second.allowances, mb, window, one.spans, other.spans, from, end,
      )
    }
  }
}

proof fn has_the_same_allowances(
  first: [Allowance],
  second: [Allowance],
  mb: Int,
  window: Window,
  one: [Span],
  other: [Span],
  from: Int,
  end: Int,
) {
  require every minute: Int {
    is_usable(window, one, minute) == is_usable(window, other, minute)
  }

  require are_for_days_with_service(first, mb, window, one, from, end)
  require are_for_days_with_service(second, mb, window, other, from, end)
  claim every each in first { second.has(each) }
}

proof fn loses_the_same(window: Window, one: [Span], other: [Span], owed: Int, from: Int, to: Int) {
  require every minute: Int {
    not window.is_open(minute) or covers(one, minute) == covers(other, minute)
  }

  claim usable_minutes(window, one, from, to) == usable_minutes(window, other, from, to)
  claim minutes_lost(window, one, owed, from, to) == minutes_lost(window, other, owed, from, to)
  decreases max(to - from, 0)

  if from < to { loses_the_same(window, one, other, owed, from, to - 1) }
}

// What a purchase is called never changes its times or allowances.
pub proof fn names_make_no_difference(
  one: Queue,
  other: Queue,
  night: Window,
  downtime: Downtime,
  promises: [Promise?],
) {
  require one.start == other.start and one.bundles.size == other.bundles.size == promises.size
  require every at, bundle in one.bundles { bundle.plan == other.bundles[at].plan }
  claim if one.extend(night, downtime, promises) returns first
      and other.extend(night, downtime, promises) returns second {
    first == second
  }

  if one.extend(night, downtime, promises) returns first
      and other.extend(night, downtime, promises) returns second {
    extends_the_same(one, other, night, downtime, promises, first, second, one.bundles.size)
  }
}

proof fn extends_the_same(
  one: Queue,
  other: Queue,
  night: Window,
  downtime: Downtime,
  promises: [Promise?],
  first: [Extension],
  second: [Extension],
  count: Int,
) {
  require one.start == other.start and 0 <= count <= one.bundles.size == other.bundles.size
  require promises.size == one.bundles.size
  require every at, bundle in one.bundles { bundle.plan == other.bundles[at].plan }
  require one.extend(night, downtime, promises) returns ones and ones == first
  require other.extend(night, downtime, promises) returns others and others == second
  claim every at in 0..count { first[at] == second[at] }
  decreases count

  if count > 0 {
    extends_the_same(one, other, night, downtime, promises, first, second, count - 1)
  }
}

// A run that's given the same input, and its own results as the last run, gives the same times and
// allowances.
pub proof fn repeating_changes_nothing(
  queue: Queue,
  night: Window,
  downtime: Downtime,
  promises: [Promise?],
  own: [Promise?],
) {
  require promises.size == own.size == queue.bundles.size
  claim if queue.extend(night, downtime, promises) returns first
      and queue.extend(night, downtime, own) returns second
      and are_promises_of(own, first) {
    every at in 0..queue.bundles.size { have_same_terms(first[at], second[at]) }
  }

  if queue.extend(night, downtime, promises) returns first
      and queue.extend(night, downtime, own) returns second
      and are_promises_of(own, first) {
    repeats(queue, night, downtime, promises, own, first, second, queue.bundles.size)
  }
}

spec fn have_same_terms(one: Extension, other: Extension) -> Bool {
  one.extended == other.extended
    and (every each in one.allowances { other.allowances.has(each) })
    and (every each in other.allowances { one.allowances.has(each) })
}

spec fn are_promises_of(promises: [Promise?], extensions: [Extension]) -> Bool {
  every at, extension in extensions {
    promises.get(at) is some(promise) and promise == Promise.of(extension)
  }
}

proof fn repeats(
  queue: Queue,
  night: Window,
  downtime: Downtime,
  promises: [Promise?],
  own: [Promise?],
  first: [Extension],
  second: [Extension],
  count: Int,
) {
  require promises.size == own.size == queue.bundles.size and 0 <= count <= own.size
  require queue.extend(night, downtime, promises) returns ones and ones == first
  require queue.extend(night, downtime, own) returns others and others == second
  require are_promises_of(own, first)
  claim every at in 0..count { have_same_terms(first[at], second[at]) }
  decreases count

  if count > 0 {
    at = count - 1
    repeats(queue, night, downtime, promises, own, first, second, at)
    sold_the_same(queue, night, downtime, downtime, promises, own, first, second, count)
    plan = queue.bundles[at].plan
    repeats_once(plan, plan.window(night), downtime.spans, promises[at], first[at], second[at])
  }
}

proof fn repeats_once(
  plan: Plan,
  window: Window,
  outages: [Span],
  promise: Promise?,
  first: Extension,
  second: Extension,
) {
  require is_due(first, promise, plan, window, outages)
  require is_due(second, Promise.of(first), plan, window, outages)
  require first.has_its_allowances(plan, window, outages)
  require second.has_its_allowances(plan, window, outages)
  require first.sold == second.sold and first.extended.start == second.extended.start
  claim have_same_terms(first, second)

  ends_no_sooner(plan, window, outages, outages, Promise.of(first), second, first)
}

spec fn has_earned_nights(queue: Queue, night: Window, extensions: [Extension]) -> Bool {
  extensions.size == queue.bundles.size and every at, each in extensions {
    queue.bundles[at].plan.kind != :night or is_earned(each, night)
  }
}

// A queue's first run has earned its nights, and so has each later one that's given all of the run
// before it, however the reports change. So `LastRun.check_nights` never refuses those.
pub proof fn nights_stay_earned(
  queue: Queue,
  night: Window,
  earlier: Downtime,
  later: Downtime,
  promises: [Promise?],
  next: [Promise?],
) {
  require promises.size == next.size == queue.bundles.size
  claim if queue.extend(night, earlier, promises) returns first
      and every promise in promises { promise is none } {
    has_earned_nights(queue, night, first)
  }

  claim if queue.extend(night, earlier, promises) returns first
      and queue.extend(night, later, next) returns second
      and has_earned_nights(queue, night, first)
      and are_promises_of(next, first) {
    has_earned_nights(queue, night, second)
  }

  if queue.extend(night, earlier, promises) returns first
      and queue.extend(night, later, next) returns second {
    sold_the_same(queue, night, earlier, later, promises, next, first, second, queue.bundles.size)
    prove every at, each in first {
      if each.extended.start <= second[at].extended.start {
        night.rank(each.extended.start) <= night.rank(second[at].extended.start)
      }
    } by {
      rank_is_ordered(night, each.extended.start, second[at].extended.start)
    }
  }
}

proof fn sold_the_same(
  queue: Queue,
  night: Window,
  earlier: Downtime,
  later: Downtime,
  promises: [Promise?],
  next: [Promise?],
  first: [Extension],
  second: [Extension],
  count: Int,
) {
  require promises.size == next.size == queue.bundles.size and 0 <= count <= next.size
  require queue.extend(night, earlier, promises) returns ones and ones == first
  require queue.extend(night, later, next) returns others and others == second
  claim every at in 0..count { first[at].sold == second[at].sold }
  decreases count

  if count > 0 {
    sold_the_same(queue, night, earlier, later, promises, next, first, second, count - 1)
  }
}
