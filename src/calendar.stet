// Times, as whole minutes of Philippine time. That has no daylight saving, so every day has the
// same length and every midnight is a multiple of it.
import time

pub const minutes_per_hour = 60
pub const minutes_per_day = 1440

// Minutes since 1970-01-01 00:00, within the years 0 to 9999 that a date can be written in.
pub type Minute = Int where -719_528 * minutes_per_day <= it < 2_932_897 * minutes_per_day
pub type MinuteOfDay = Int where 0 <= it < minutes_per_day

// The midnight that starts this minute's day.
pub fn start_of_day(minute: Int) -> Int {
  claim result.floor_mod(1440) == 0 and result <= minute < result + 1440

  minute - minute.floor_mod(minutes_per_day)
}

// Reads a time of day such as "22:00".
pub fn parse_time_of_day(text: Str) -> MinuteOfDay? {
  if text.size != "HH:MM".size { return none }
  clock = try time.TimeOfDay.parse(text)
  clock.hour * minutes_per_hour + clock.minute
}

// Reads a time such as "2026-11-01 22:00", which may have a T in place of the space.
pub fn parse(text: Str) -> Minute? {
  (date_text, clock_text) = text.cut(if text.has('T') { 'T' } else { ' ' })
  date = try time.Date.parse(date_text)
  date.day_number() * minutes_per_day + try parse_time_of_day(try clock_text)
}

pub fn date_of(minute: Minute) -> time.Date {
  time.Date.from_day_number(minute.floor_div(minutes_per_day))
}

pub fn format_time_of_day(minute: Minute) -> Text {
  of_day = minute.floor_mod(minutes_per_day)
  "{(of_day / minutes_per_hour).zero_pad(2)}:{(of_day % minutes_per_hour).zero_pad(2)}"
}

pub fn format(minute: Minute) -> Text { "{date_of(minute)} {format_time_of_day(minute)}" }

expect parse("1970-01-02 01:01") == 1501
expect parse("1970-01-02T01:01") == 1501
expect format(-1) == "1969-12-31 23:59"

test "a time reads back as it was written" (minute: Minute) {
  expect parse(format(minute)) == minute
}

test "a time that isn't a whole minute of a real day is refused" {
  text = each(
    "",
    "2026-11-01",
    "2026-02-29 10:00",
    "2026-11-01 24:00",
    "2026-11-01 9:00",
    "2026-11-01 09:00:30",
    "2026-11-01T09:00Z",
  )
  expect parse(text) is none
}
