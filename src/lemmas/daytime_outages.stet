// Compares two runs of a night bundle, whose outages differ only by day.
import ../allowance { Allowance, are_for_days_with_service, end_of_sold_days }
import ../downtime { Downtime, Span, covers }
import ../extension { extend, minutes_lost }
import ../plan { Plan }
import ../service { is_usable, usable_minutes }
import ../window { Window }
import ./more_reports { ends_no_sooner }

// Whatever hits a night bundle's nights, adding or removing daytime outages changes nothing for it.
pub proof fn daytime_outages_make_no_difference(
  plan: Plan,
  night: Window,
  one: Downtime,
  other: Downtime,
  sold_start: Int,
  start: Int,
) {
  require plan.kind == :night and sold_start <= start
  require every minute: Int {
    not night.is_open(minute) or covers(one.spans, minute) == covers(other.spans, minute)
  }

  claim if extend(plan, night, one, sold_start, start) returns first
      and extend(plan, night, other, sold_start, start) returns second {
    first.extended == second.extended
      and first.lost_minutes == second.lost_minutes
      and every each in first.allowances { second.allowances.has(each) }
  }

  if extend(plan, night, one, sold_start, start) returns first
      and extend(plan, night, other, sold_start, start) returns second {
    window = plan.window(night)
    ends_no_sooner(plan, window, one.spans, other.spans, none, first, second)
    ends_no_sooner(plan, window, other.spans, one.spans, none, second, first)

    // Both end together, and the same minutes are usable or lost on the way.
    loses_the_same(window, one.spans, other.spans, first.sold_minutes, start, first.extended.end)
    if plan.daily_mb is some(mb) {
      (from, end) = (end_of_sold_days(plan, start), first.extended.end)
      has_the_same_allowances(
        first.allowances, second.allowances, mb, window, one.spans, other.spans, from, end,
      )
    }
  }
}

proof fn has_the_same_allowances(
  first: [Allowance],
  second: [Allowance],
  mb: Int,
  window: Window,
  one: [Span],
  other: [Span],
  from: Int,
  end: Int,
) {
  require every minute: Int {
    is_usable(window, one, minute) == is_usable(window, other, minute)
  }

  require are_for_days_with_service(first, mb, window, one, from, end)
  require are_for_days_with_service(second, mb, window, other, from, end)
  claim every each in first { second.has(each) }
}

proof fn loses_the_same(window: Window, one: [Span], other: [Span], owed: Int, from: Int, to: Int) {
  require every minute: Int {
    not window.is_open(minute) or covers(one, minute) == covers(other, minute)
  }

  claim usable_minutes(window, one, from, to) == usable_minutes(window, other, from, to)
  claim minutes_lost(window, one, owed, from, to) == minutes_lost(window, other, owed, from, to)
  decreases max(to - from, 0)

  if from < to { loses_the_same(window, one, other, owed, from, to - 1) }
}
