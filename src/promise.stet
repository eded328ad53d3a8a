// What a customer was told stands, even if the reports have shrunk since.
import ./allowance { added_days_hold_nights, is_day_of, restored_allowances }
import ./downtime { Downtime, Span }
import ./extension { Extension, extend }
import ./plan { Plan }
import ./service { usable_minutes, usable_minutes_grow }
import ./window { Window }

// What the last run said of a bundle.
pub data Promise { expiry: Int, lost_minutes: Int }

pub spec fn Promise.of(extension: Extension) -> Promise {
  Promise { expiry: extension.extended.end, lost_minutes: extension.lost_minutes }
}

// A night bundle that starts at `start` is promised no more night minutes than it's `owed` and
// lost.
pub spec fn Promise.is_earned(self, night: Window, start: Int, owed: Int) -> Bool {
  @lost_minutes >= 0
    and night.is_open(@expiry - 1)
    and night.rank(@expiry) - night.rank(start) <= owed + @lost_minutes
}

// It has the promised expiry and lost minutes, though it would have had its minutes if it ended a
// step sooner. A midnight bundle's steps are the midnights.
pub spec fn Promise.is_kept_by(
  self,
  extension: Extension,
  plan: Plan,
  window: Window,
  outages: [Span],
) -> Bool {
  last = @expiry - 1
  sooner = if plan.kind == :midnight { last - last.floor_mod(1440) } else { last }

  extension.extended.end == @expiry
    and extension.lost_minutes == @lost_minutes
    and extension.sold_minutes
      == usable_minutes(window, [], extension.sold.start, extension.sold.end)
    and usable_minutes(window, outages, extension.extended.start, sooner) >= extension.sold_minutes
}

// It ends no earlier than was promised, and otherwise no later than its minutes need.
pub spec fn is_due(
  extension: Extension,
  promise: Promise?,
  plan: Plan,
  window: Window,
  outages: [Span],
) -> Bool {
  is_fair = extension.is_fair(plan, window, outages)
  told = promise else return is_fair
  told.is_kept_by(extension, plan, window, outages)
    or (is_fair and extension.extended.end >= told.expiry)
}

// A night bundle has earned its expiry, and has no allowance for a night that it didn't lose.
pub spec fn is_earned(extension: Extension, night: Window) -> Bool {
  Promise.of(extension).is_earned(night, extension.extended.start, extension.sold_minutes)
    and extension.allowances.size <= extension.lost_minutes.ceil_div(night.length)
}

// That holds unless what it was promised wasn't earned.
pub spec fn stays_earned(extension: Extension, promise: Promise?, night: Window) -> Bool {
  is_earned(extension, night)
    or (promise is some(told)
      and not told.is_earned(night, extension.extended.start, extension.sold_minutes))
}

// This is `extend`, unless that would take back some of the promised time.
pub fn extend_as_promised(
  plan: Plan,
  night: Window,
  downtime: Downtime,
  sold_start: Int,
  start: Int,
  promise: Promise?,
) -> Extension {
  require sold_start <= start
  claim result.sold == plan.period(night, sold_start) and result.extended.start == start
  claim is_due(result, promise, plan, plan.window(night), downtime.spans)
  claim result.has_its_allowances(plan, plan.window(night), downtime.spans)
  claim (promise is some(told)
      and told.is_kept_by(result, plan, plan.window(night), downtime.spans))
    or result == extend(plan, night, downtime, sold_start, start)

  // Whatever was promised or reported, the customer is never left short.
  claim result.extended.end >= result.sold.end
  claim if promise is some(told) { result.extended.end >= told.expiry }
  claim usable_minutes(plan.window(night), downtime.spans, start, result.extended.end)
    >= plan.minutes(night, sold_start)

  claim plan.kind != :night or stays_earned(result, promise, night)

  // Each allowance fits the bundle's times, so the next run won't refuse it.
  claim every each in result.allowances { is_day_of(result.extended, each.day.start, each.day.end) }

  needed = extend(plan, night, downtime, sold_start, start)
  told = promise else return needed
  if needed.extended.end >= told.expiry { return needed }

  allowances = restored_allowances(plan, night, downtime, start, told.expiry)
  proof earns_its_days(told, night, start, plan.length, needed.sold_minutes, allowances.size)

  // It had its minutes by the end that it needed, which is at least a step before the expiry.
  spec window = plan.window(night)
  spec last = told.expiry - 1
  spec sooner = if plan.kind == :midnight { last - last.floor_mod(1440) } else { last }

  // So it has them by `sooner`, and still has them at the expiry.
  prove needed.extended.end <= sooner
  proof usable_minutes_grow(window, downtime.spans, start, needed.extended.end, sooner)

  extended = Span { start, end: told.expiry }
  Extension { ..needed, extended, lost_minutes: told.lost_minutes, allowances }
}

proof fn earns_its_days(
  told: Promise,
  night: Window,
  start: Int,
  nights: Int,
  owed: Int,
  added: Int,
) {
  claim if told.is_earned(night, start, owed)
      and owed == nights * night.length
      and start + (nights + added - 1) * 1440 < told.expiry {
    added <= told.lost_minutes.ceil_div(night.length)
  }

  if night.is_open(told.expiry - 1) and start + (nights + added - 1) * 1440 < told.expiry {
    added_days_hold_nights(night, start, nights, added, told.expiry)
  }
}
