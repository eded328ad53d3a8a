// Compares a run with the next, which is given its results as the last run.
import ../downtime { Downtime, Span }
import ../extension { Extension }
import ../plan { Plan }
import ../promise { Promise, is_due, is_earned }
import ../queue { Queue }
import ../window { Window, rank_is_ordered }
import ./more_reports { ends_no_sooner }

// A run that's given the same input, and its own results as the last run, gives the same times and
// allowances.
pub proof fn repeating_changes_nothing(
  queue: Queue,
  night: Window,
  downtime: Downtime,
  promises: [Promise?],
  own: [Promise?],
) {
  require promises.size == own.size == queue.bundles.size
  claim if queue.extend(night, downtime, promises) returns first
      and queue.extend(night, downtime, own) returns second
      and are_promises_of(own, first) {
    every at in 0..queue.bundles.size { have_same_terms(first[at], second[at]) }
  }

  if queue.extend(night, downtime, promises) returns first
      and queue.extend(night, downtime, own) returns second
      and are_promises_of(own, first) {
    repeats(queue, night, downtime, promises, own, first, second, queue.bundles.size)
  }
}

spec fn have_same_terms(one: Extension, other: Extension) -> Bool {
  one.extended == other.extended
    and (every each in one.allowances { other.allowances.has(each) })
    and (every each in other.allowances { one.allowances.has(each) })
}

spec fn are_promises_of(promises: [Promise?], extensions: [Extension]) -> Bool {
  every at, extension in extensions {
    promises.get(at) is some(promise) and promise == Promise.of(extension)
  }
}

proof fn repeats(
  queue: Queue,
  night: Window,
  downtime: Downtime,
  promises: [Promise?],
  own: [Promise?],
  first: [Extension],
  second: [Extension],
  count: Int,
) {
  require promises.size == own.size == queue.bundles.size and 0 <= count <= own.size
  require queue.extend(night, downtime, promises) returns ones and ones == first
  require queue.extend(night, downtime, own) returns others and others == second
  require are_promises_of(own, first)
  claim every at in 0..count { have_same_terms(first[at], second[at]) }
  decreases count

  if count > 0 {
    at = count - 1
    repeats(queue, night, downtime, promises, own, first, second, at)
    sold_the_same(queue, night, downtime, downtime, promises, own, first, second, count)
    plan = queue.bundles[at].plan
    repeats_once(plan, plan.window(night), downtime.spans, promises[at], first[at], second[at])
  }
}

proof fn repeats_once(
  plan: Plan,
  window: Window,
  outages: [Span],
  promise: Promise?,
  first: Extension,
  second: Extension,
) {
  require is_due(first, promise, plan, window, outages)
  require is_due(second, Promise.of(first), plan, window, outages)
  require first.has_its_allowances(plan, window, outages)
  require second.has_its_allowances(plan, window, outages)
  require first.sold == second.sold and first.extended.start == second.extended.start
  claim have_same_terms(first, second)

  ends_no_sooner(plan, window, outages, outages, Promise.of(first), second, first)
}

spec fn has_earned_nights(queue: Queue, night: Window, extensions: [Extension]) -> Bool {
  extensions.size == queue.bundles.size and every at, each in extensions {
    queue.bundles[at].plan.kind != :night or is_earned(each, night)
  }
}

// A queue's first run has earned its nights, and so has each later one that's given all of the run
// before it, however the reports change. So `last_run.check_nights` never refuses those.
pub proof fn nights_stay_earned(
  queue: Queue,
  night: Window,
  earlier: Downtime,
  later: Downtime,
  promises: [Promise?],
  next: [Promise?],
) {
  require promises.size == next.size == queue.bundles.size
  claim if queue.extend(night, earlier, promises) returns first
      and every promise in promises { promise is none } {
    has_earned_nights(queue, night, first)
  }

  claim if queue.extend(night, earlier, promises) returns first
      and queue.extend(night, later, next) returns second
      and has_earned_nights(queue, night, first)
      and are_promises_of(next, first) {
    has_earned_nights(queue, night, second)
  }

  if queue.extend(night, earlier, promises) returns first
      and queue.extend(night, later, next) returns second {
    sold_the_same(queue, night, earlier, later, promises, next, first, second, queue.bundles.size)
    prove every at, each in first {
      if each.extended.start <= second[at].extended.start {
        night.rank(each.extended.start) <= night.rank(second[at].extended.start)
      }
    } by {
      rank_is_ordered(night, each.extended.start, second[at].extended.start)
    }
  }
}

proof fn sold_the_same(
  queue: Queue,
  night: Window,
  earlier: Downtime,
  later: Downtime,
  promises: [Promise?],
  next: [Promise?],
  first: [Extension],
  second: [Extension],
  count: Int,
) {
  require promises.size == next.size == queue.bundles.size and 0 <= count <= next.size
  require queue.extend(night, earlier, promises) returns ones and ones == first
  require queue.extend(night, later, next) returns others and others == second
  claim every at in 0..count { first[at].sold == second[at].sold }
  decreases count

  if count > 0 {
    sold_the_same(queue, night, earlier, later, promises, next, first, second, count - 1)
  }
}
