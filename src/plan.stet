// What a bundle is sold with, before any outage.
import ./calendar { minutes_per_day, minutes_per_hour, start_of_day }
import ./downtime { Span }
import ./window { Window, all_day }

pub type Kind = hours | midnight | night

// The top is the number of hours in the calendar's 10,000 years, which no bundle can outlast.
pub type Length = Int where 1 <= it <= 87_658_200, "must be from 1 to 87658200"

pub type Megabytes = Int where it > 0, "must be more than 0, or blank for no daily allowance"

// `length` counts hours, midnights or nights, as `kind` says.
pub data Plan { kind: Kind, length: Length, daily_mb: Megabytes? = none }

// When in the day the bundle works.
pub fn Plan.window(self, night: Window) -> Window {
  claim every minute: Int {
    result.is_open(minute) == (@kind != :night or night.is_open(minute))
  }

  match @kind {
    :hours | :midnight => all_day
    :night => night
  }
}

// The usable minutes that the bundle is sold with, if it starts at `start`.
pub fn Plan.minutes(self, night: Window, start: Int) -> Int {
  claim result > 0
  claim if @kind == :hours { result == @length * 60 }
  claim if @kind == :midnight { result == @length * 1440 - start.floor_mod(1440) }
  claim if @kind == :night { result == @length * night.length }

  match @kind {
    :hours => @length * minutes_per_hour
    :midnight => start_of_day(start) + @length * minutes_per_day - start
    :night => @length * night.length
  }
}

// When the bundle would run if there were no outage.
pub fn Plan.period(self, night: Window, start: Int) -> Span {
  claim result.start == start
  claim @window(night).rank(result.end) == @window(night).rank(start) + @minutes(night, start)
  claim @window(night).is_open(result.end - 1)
  claim if @kind == :midnight { result.end.floor_mod(1440) == 0 }

  Span { start, end: @window(night).time_after(start, @minutes(night, start)) }
}
