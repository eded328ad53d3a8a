// The hours of each day in which a bundle works.
import ./calendar { MinuteOfDay, minutes_per_day }

pub type WindowLength = Int where 1 <= it <= minutes_per_day

// A window may run past midnight, as the night's does.
pub data Window { opens: MinuteOfDay, length: WindowLength }

pub const all_day = Window { opens: 0, length: minutes_per_day }
pub const usual_night = Window { opens: 22 * 60, length: 8 * 60 }

pub Window is Shown {
  fn text(self) -> Text {
    "{calendar.format_time_of_day(@opens)}-{calendar.format_time_of_day(@opens + @length)}"
  }
}

pub Window is FromText {
  misfit = "must be two times of day, such as 22:00-06:00"

  // Two equal times mean the whole day.
  fn read(text: Str) -> Window? {
    (first, second) = text.cut('-')
    opens = try calendar.parse_time_of_day(first)
    closes = try calendar.parse_time_of_day(try second)
    Window {
      opens,
      length: if closes > opens { closes - opens } else { closes + minutes_per_day - opens },
    }
  }
}

pub spec fn Window.is_open(self, minute: Int) -> Bool {
  (minute - @opens).floor_mod(1440) < @length
}

// Numbers the open minutes in order, from an arbitrary zero: this is the number of the first one at
// or after `minute`. So the difference of two ranks counts the open minutes between them.
pub spec fn Window.rank(self, minute: Int) -> Int {
  (minute - @opens).floor_div(1440) * @length + min((minute - @opens).floor_mod(1440), @length)
}

pub proof fn rank_counts_open_minutes(window: Window, minute: Int) {
  claim window.rank(minute + 1) == window.rank(minute) + if window.is_open(minute) { 1 } else { 0 }
}

pub proof fn rank_is_ordered(window: Window, earlier: Int, later: Int) {
  claim if earlier <= later { window.rank(earlier) <= window.rank(later) }
}

fn Window.rank_of(self, minute: Int) -> Int {
  claim result == @rank(minute)

  since_opening = minute - @opens
  days = since_opening.floor_div(minutes_per_day)
  days * @length + min(since_opening.floor_mod(minutes_per_day), @length)
}

pub fn Window.open_minutes(self, from: Int, to: Int) -> Int {
  claim result == @rank(to) - @rank(from)

  @rank_of(to) - @rank_of(from)
}

// The earliest time by which the window has been open for `minutes` since `from`.
pub fn Window.time_after(self, from: Int, minutes: Int) -> Int {
  require minutes > 0
  claim @rank(result) == @rank(from) + minutes
  claim @is_open(result - 1)

  last = @rank_of(from) + minutes - 1
  @opens + last.floor_div(@length) * minutes_per_day + last.floor_mod(@length) + 1
}

test "a night runs past midnight" {
  night = usual_night
  expect night.open_minutes(0, 24 * 60) == 8 * 60
  expect night.open_minutes(6 * 60, 22 * 60) == 0
  expect night.time_after(12 * 60, 8 * 60) == 30 * 60
  expect night.time_after(12 * 60, 8 * 60 + 1) == 46 * 60 + 1
  expect all_day.time_after(-5, 10) == 5
}

expect Window.read("22:00-06:00") == usual_night
expect Window.read("22:00") is none

test "a window reads back as it was written" (window: Window) {
  expect Window.read("{window}") == window
}
