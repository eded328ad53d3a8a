// Counts the minutes in which a bundle can be used: its window is open and the town has service.
import ./downtime { Downtime, Span, covers }
import ./window { Window }

pub spec fn is_usable(window: Window, outages: [Span], minute: Int) -> Bool {
  window.is_open(minute) and not covers(outages, minute)
}

// The definition that the claims go by, which looks at each minute in turn.
pub spec fn usable_minutes(window: Window, outages: [Span], from: Int, to: Int) -> Int {
  claim result >= 0
  decreases max(to - from, 0)

  if to <= from { return 0 }
  last = if is_usable(window, outages, to - 1) { 1 } else { 0 }
  usable_minutes(window, outages, from, to - 1) + last
}

// The earliest time by which a bundle that starts at `from` has had this many usable minutes.
pub fn time_after_using(window: Window, downtime: Downtime, from: Int, minutes: Int) -> Int {
  require minutes > 0
  claim usable_minutes(window, downtime.spans, from, result) == minutes
  claim result > from and is_usable(window, downtime.spans, result - 1)

  outages = downtime.spans
  var now = from, left = minutes
  var next = outages.partition_point(outage => outage.end <= from)
  while next < outages.size {
    invariant usable_minutes(window, outages, from, now) == minutes - left

    // The outages that are left aren't over yet, so `now` never moves back.
    invariant every i in next..outages.size { now < outages[i].end }

    outage = outages[next]
    if now < outage.start {
      before_outage = window.open_minutes(now, outage.start)
      if before_outage >= left { break }
      proof count_with_service(window, outages, from, now, outage.start)
      left -= before_outage
      now = outage.start
    }

    proof count_without_service(window, outages, from, now, outage.end)
    now = outage.end
    next += 1
  }

  end = window.time_after(now, left)
  prove if next < outages.size { end <= outages[next].start }

  proof count_with_service(window, outages, from, now, end)
  end
}

// While there's service, every open minute is usable.
pub proof fn count_with_service(window: Window, outages: [Span], from: Int, now: Int, to: Int) {
  require from <= now <= to
  require every minute in now..to { not window.is_open(minute) or not covers(outages, minute) }
  claim usable_minutes(window, outages, from, to)
    == usable_minutes(window, outages, from, now) + window.rank(to) - window.rank(now)
  decreases to - now

  if now < to { count_with_service(window, outages, from, now, to - 1) }
}

proof fn count_without_service(window: Window, outages: [Span], from: Int, now: Int, to: Int) {
  require from <= now <= to
  require every minute in now..to { covers(outages, minute) }
  claim usable_minutes(window, outages, from, to) == usable_minutes(window, outages, from, now)
  decreases to - now

  if now < to { count_without_service(window, outages, from, now, to - 1) }
}

pub proof fn usable_minutes_grow(
  window: Window,
  outages: [Span],
  from: Int,
  earlier: Int,
  later: Int,
) {
  claim if earlier <= later {
    usable_minutes(window, outages, from, earlier) <= usable_minutes(window, outages, from, later)
  }

  decreases max(later - earlier, 0)

  if earlier < later {
    usable_minutes_grow(window, outages, from, earlier, later - 1)
  }
}

pub proof fn usable_minutes_are_open(window: Window, outages: [Span], from: Int, to: Int) {
  require from <= to
  claim usable_minutes(window, outages, from, to) <= window.rank(to) - window.rank(from)
  decreases to - from

  if from < to { usable_minutes_are_open(window, outages, from, to - 1) }
}

pub proof fn none_is_usable(window: Window, outages: [Span], from: Int, to: Int) {
  require usable_minutes(window, outages, from, to) == 0
  claim every minute in from..to { not is_usable(window, outages, minute) }
  decreases max(to - from, 0)

  if from < to { none_is_usable(window, outages, from, to - 1) }
}

// With no earlier start and no more service, there are no more usable minutes.
pub proof fn has_no_more_minutes(
  window: Window,
  fewer: [Span],
  more: [Span],
  from: Int,
  later: Int,
  to: Int,
) {
  require every minute: Int {
    not is_usable(window, more, minute) or is_usable(window, fewer, minute)
  }

  require from <= later
  claim usable_minutes(window, more, later, to) <= usable_minutes(window, fewer, from, to)
  decreases max(to - later, 0)

  if later < to {
    has_no_more_minutes(window, fewer, more, from, later, to - 1)
  }
}
