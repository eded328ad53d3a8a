// Extends one bundle by the usable time that it lost.
import ./allowance {
  Allowance, added_days_hold_nights, are_for_days_with_service, end_of_sold_days,
  ends_on_last_sold_day, is_day_of, restored_allowances,
}
import ./calendar { minutes_per_day }
import ./downtime { Downtime, Span, covers }
import ./plan { Plan }
import ./service {
  count_with_service, time_after_using, usable_minutes, usable_minutes_are_open,
  usable_minutes_grow,
}
import ./window { Window, rank_is_ordered }

pub data Extension {
  sold: Span,
  extended: Span,
  sold_minutes: Int,
  // The minutes that it would have worked but for an outage, until it had had its sold minutes.
  lost_minutes: Int,
  // Only the restored ones, and not those that it was sold with.
  allowances: List<Allowance>,
}

// Neither its start nor its expiry has moved since the sale.
pub spec fn Extension.is_as_sold(self) -> Bool {
  @extended.start == @sold.start and @extended.end == @sold.end
}

pub fn Extension.has_changed(self) -> Bool {
  claim result != @is_as_sold()

  @extended != @sold
}

// It has the usable minutes that it would have had with no outage, and wouldn't if it ended one
// step sooner. A midnight bundle's step is a day, so only it can end up with more.
pub spec fn Extension.is_fair(self, plan: Plan, window: Window, outages: [Span]) -> Bool {
  owed = usable_minutes(window, [], @sold.start, @sold.end)
  usable = usable_minutes(window, outages, @extended.start, @extended.end)
  step = if plan.kind == :midnight { 1440 } else { 1 }

  @sold_minutes == owed
    and usable >= owed
    and (usable == owed or plan.kind == :midnight)
    and @extended.end.floor_mod(step) == 0
    and usable_minutes(window, outages, @extended.start, @extended.end - step) < owed
}

// If it has a daily allowance, that's restored once for each added day with service.
pub spec fn Extension.has_its_allowances(
  self,
  plan: Plan,
  window: Window,
  outages: [Span],
) -> Bool {
  mb = plan.daily_mb else return @allowances.size == 0
  from = end_of_sold_days(plan, @extended.start)
  are_for_days_with_service(@allowances, mb, window, outages, from, @extended.end)
}

// Counts the minutes in which an outage stopped a bundle that was still short of what it's `owed`.
pub spec fn minutes_lost(window: Window, outages: [Span], owed: Int, from: Int, to: Int) -> Int {
  claim result >= 0
  decreases max(to - from, 0)

  if to <= from { return 0 }
  minute = to - 1
  is_lost = window.is_open(minute)
    and covers(outages, minute)
    and usable_minutes(window, outages, from, minute) < owed
  minutes_lost(window, outages, owed, from, minute) + if is_lost { 1 } else { 0 }
}

// No outage falls on a minute of the period in which the bundle works.
pub spec fn is_spared(window: Window, outages: [Span], period: Span) -> Bool {
  every minute in period.start..period.end {
    not (window.is_open(minute) and covers(outages, minute))
  }
}

// The bundle was to start at `sold_start`. `start` is later if its queue has been delayed.
pub fn extend(
  plan: Plan,
  night: Window,
  downtime: Downtime,
  sold_start: Int,
  start: Int,
) -> Extension {
  require sold_start <= start
  claim result.sold == plan.period(night, sold_start) and result.extended.start == start
  claim result.is_fair(plan, plan.window(night), downtime.spans)
  claim result.has_its_allowances(plan, plan.window(night), downtime.spans)
  claim every each in result.allowances { is_day_of(result.extended, each.day.start, each.day.end) }
  claim result.extended.end >= result.sold.end
  claim result.lost_minutes == minutes_lost(
    plan.window(night),
    downtime.spans,
    result.sold_minutes,
    start,
    result.extended.end,
  )

  // The time that a customer is told they get back is really added, in the bundle's own hours.
  claim if start == sold_start {
    added = plan.window(night).rank(result.extended.end) - plan.window(night).rank(result.sold.end)
    if plan.kind == :midnight {
      result.lost_minutes <= added < result.lost_minutes + 1440
    } else {
      result.lost_minutes == added
    }
  }

  claim if plan.kind == :night {
    night.is_open(result.extended.end - 1)
      and night.rank(result.extended.end) - night.rank(start)
        == result.sold_minutes + result.lost_minutes
  }

  // A bundle that's reported as unchanged lost nothing, and one that has changed has a reason to.
  claim result.is_as_sold() == (start == sold_start and result.lost_minutes == 0)
  claim if result.is_as_sold() { result.allowances.size == 0 }

  // Outages outside its hours give it nothing, as daytime ones do a night bundle.
  claim if start == sold_start and is_spared(plan.window(night), downtime.spans, result.sold) {
    result.is_as_sold() and result.lost_minutes == 0 and result.allowances.size == 0
  }

  // However it's delayed, it gets at most one allowance for each night, or part of one, that it
  // lost.
  claim if plan.kind == :night {
    result.allowances.size <= result.lost_minutes.ceil_div(night.length)
  }

  window = plan.window(night)
  sold = plan.period(night, sold_start)
  sold_minutes = plan.minutes(night, sold_start)
  made_whole = time_after_using(window, downtime, start, sold_minutes)
  end = match plan.kind {
    :hours | :night => made_whole
    :midnight => made_whole.ceil_div(minutes_per_day) * minutes_per_day
  }

  // Counts of usable minutes only grow with time, and with no outage they're counts of open ones.
  // So comparing counts places `made_whole` against the other ends.
  spec outages = downtime.spans
  proof count_with_service(window, [], sold.start, sold.start, sold.end)
  proof usable_minutes_grow(window, outages, start, made_whole, end)
  proof usable_minutes_grow(window, outages, start, end - 1440, made_whole - 1)
  prove made_whole >= sold.end by {
    usable_minutes_are_open(window, outages, start, made_whole)
    rank_is_ordered(window, sold_start, start)
    rank_is_ordered(window, made_whole, sold.end - 1)
  }

  prove if start == sold_start and is_spared(window, outages, sold) { made_whole == sold.end } by {
    count_with_service(window, outages, start, start, sold.end)
    usable_minutes_grow(window, outages, start, sold.end, made_whole - 1)
  }

  proof ends_on_last_sold_day(plan, night, sold.start, sold.end)
  proof open_minutes_are_used_or_lost(window, outages, sold_minutes, start, made_whole)
  proof none_is_lost_once_whole(window, outages, sold_minutes, start, made_whole, end)
  proof rank_is_ordered(window, sold.end, made_whole - 1)

  allowances = restored_allowances(plan, night, downtime, start, end)
  lost_minutes = window.open_minutes(start, made_whole) - sold_minutes
  prove if plan.kind == :night and allowances.size > 0 {
    allowances.size <= lost_minutes.ceil_div(night.length)
  } by {
    added_days_hold_nights(night, start, plan.length, allowances.size, end)
  }

  Extension { sold, extended: Span { start, end }, sold_minutes, lost_minutes, allowances }
}

proof fn open_minutes_are_used_or_lost(
  window: Window,
  outages: [Span],
  owed: Int,
  from: Int,
  to: Int,
) {
  require from <= to and usable_minutes(window, outages, from, to - 1) < owed
  claim usable_minutes(window, outages, from, to) + minutes_lost(window, outages, owed, from, to)
    == window.rank(to) - window.rank(from)
  decreases to - from

  if from < to {
    open_minutes_are_used_or_lost(window, outages, owed, from, to - 1)
  }
}

proof fn none_is_lost_once_whole(
  window: Window,
  outages: [Span],
  owed: Int,
  from: Int,
  made_whole: Int,
  to: Int,
) {
  require made_whole <= to and usable_minutes(window, outages, from, made_whole) >= owed
  claim minutes_lost(window, outages, owed, from, to)
    == minutes_lost(window, outages, owed, from, made_whole)
  decreases to - made_whole

  if made_whole < to {
    none_is_lost_once_whole(window, outages, owed, from, made_whole, to - 1)
  }
}
