// Finds the added days that get a daily allowance. A bundle keeps the allowances that it was sold
// with for its first days, wherever a delay has moved those.
import ./calendar { minutes_per_day, start_of_day }
import ./downtime { Downtime, Span }
import ./plan { Megabytes, Plan }
import ./service { is_usable, none_is_usable, time_after_using }
import ./window { Window, rank_counts_open_minutes, rank_is_ordered }

// The data that's restored for one added day.
pub data Allowance { day: Span, mb: Megabytes }

// When the days that were sold are over. A midnight bundle's day is the calendar's, and any other's
// is 24 hours from its start, which hold exactly one night's minutes.
pub fn end_of_sold_days(plan: Plan, start: Int) -> Int {
  claim result > start
  claim (if plan.kind == :midnight { result } else { result - start }).floor_mod(1440) == 0

  match plan.kind {
    :hours => start + plan.length.ceil_div(24) * minutes_per_day
    :midnight => start_of_day(start) + plan.length * minutes_per_day
    :night => start + plan.length * minutes_per_day
  }
}

// With no outage, a bundle ends on the last of its sold days. So none of those is left unused, and
// no day is added.
pub proof fn ends_on_last_sold_day(plan: Plan, night: Window, start: Int, end: Int) {
  require plan.window(night).rank(end)
    == plan.window(night).rank(start) + plan.minutes(night, start)
  require plan.window(night).is_open(end - 1)
  claim end_of_sold_days(plan, start) - 1440 < end <= end_of_sold_days(plan, start)

  if plan.kind == :night {
    prove night.rank(start + plan.length * 1440) == night.rank(start) + plan.length * night.length
    rank_is_ordered(night, start + plan.length * 1440, end - 1)
    rank_counts_open_minutes(night, end - 1)
    spec last_day = start + (plan.length - 1) * 1440
    prove night.rank(last_day) == night.rank(start) + (plan.length - 1) * night.length
    rank_is_ordered(night, end, last_day)
  }
}

// Each added day but the last holds a whole night's minutes, and the last holds at least one.
pub proof fn added_days_hold_nights(night: Window, start: Int, sold: Int, added: Int, end: Int) {
  require night.is_open(end - 1) and start + (sold + added - 1) * 1440 < end
  claim added <= (night.rank(end) - night.rank(start) - sold * night.length).ceil_div(night.length)

  spec whole_days = sold + added - 1
  prove night.rank(start + whole_days * 1440) == night.rank(start) + whole_days * night.length
}

// An allowance lies within its bundle's period, and lasts 24 hours unless the expiry cuts it short.
pub spec fn is_day_of(period: Span, from: Int, until: Int) -> Bool {
  period.start <= from < until and until == min(from + 1440, period.end)
}

// `day` is one of the days that are counted from `from`, cut short at `end`, and it has service.
pub spec fn is_day_with_service(
  day: Span,
  window: Window,
  outages: [Span],
  from: Int,
  end: Int,
) -> Bool {
  day.start >= from
    and (day.start - from).floor_mod(1440) == 0
    and day.end == min(day.start + 1440, end)
    and any minute in day.start..day.end { is_usable(window, outages, minute) }
}

spec fn is_in_a_day_of(allowances: [Allowance], minute: Int) -> Bool {
  any allowance in allowances { allowance.day.start <= minute < allowance.day.end }
}

// There's an allowance of `mb` for each day with service between `from` and `end`, and no other.
pub spec fn are_for_days_with_service(
  allowances: [Allowance],
  mb: Int,
  window: Window,
  outages: [Span],
  from: Int,
  end: Int,
) -> Bool {
  (every minute in from..end {
    not is_usable(window, outages, minute) or is_in_a_day_of(allowances, minute)
  })
    and (every allowance in allowances {
      allowance.mb == mb and is_day_with_service(allowance.day, window, outages, from, end)
    })
    and (every i in 0..allowances.size {
      every j in i + 1..allowances.size { allowances[i].day.end <= allowances[j].day.start }
    })
}

// The allowances of a bundle that now runs from `start` to `end`.
pub fn restored_allowances(
  plan: Plan,
  night: Window,
  downtime: Downtime,
  start: Int,
  end: Int,
) -> List<Allowance> {
  mb = plan.daily_mb else return []
  for_days_with_service(mb, plan.window(night), downtime, end_of_sold_days(plan, start), end)
}

fn for_days_with_service(
  mb: Megabytes,
  window: Window,
  downtime: Downtime,
  from: Int,
  end: Int,
) -> List<Allowance> {
  claim are_for_days_with_service(result, mb, window, downtime.spans, from, end)
  claim if end <= from { result.size == 0 }
  claim result.size == 0 or from + (result.size - 1) * 1440 < end

  spec outages = downtime.spans
  var allowances = List<Allowance>(), now = from
  while now < end {
    invariant now >= from + allowances.size * 1440 and (now - from).floor_mod(1440) == 0
    invariant every minute in from..min(now, end) {
      not is_usable(window, outages, minute) or is_in_a_day_of(allowances, minute)
    }

    invariant every allowance in allowances {
      allowance.mb == mb
        and allowance.day.end <= now
        and is_day_with_service(allowance.day, window, outages, from, end)
    }

    first_usable = time_after_using(window, downtime, now, 1) - 1
    proof none_is_usable(window, outages, now, first_usable)
    if first_usable >= end { break }
    start = first_usable - (first_usable - from) % minutes_per_day
    now = start + minutes_per_day
    allowances.push(Allowance { day: Span { start, end: min(now, end) }, mb })
  }

  allowances
}
