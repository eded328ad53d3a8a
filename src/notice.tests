import ./customers
import ./last_expiries { LastExpiries }
import ./outages { Outages }
import ./samples { bundles_header, outages_header }
import ./settlement { settle }

fn settled(town: Str, bundles: [Str], outage: Str) -> Settlement {
  rows = bundles.map(bundle => "0917,{town},{bundle}").join("\n")
  customers = customers.parse(bundles_header + rows)
  outages = Outages.parse("{outages_header}{town},{outage}")
  settle(customers[0], outages, samples.night, LastExpiries.empty())
}

fn notice_for(bundles: [Str], outage: Str) -> Text {
  Notice.of(settled("Virac", bundles, outage)).in_full()
}

test "a notice gives the time returned, the expiry and the allowances" {
  expect notice_for(["Surf,hours,72,500,2026-11-01 08:00,"], "2026-11-01 10:00,2026-11-02 11:05")
    == "Sorry for the outage in Virac. Surf gets 25h 5m back and lasts until 5 Nov 09:05, "
      + "with 500 MB a day for 2 extra days."
}

test "a midnight is named by the day that it ends" {
  expect notice_for(["Araw,midnight,1,,2026-11-29 08:00,"], "2026-11-29 10:00,2026-11-29 10:20")
    == "Sorry for the outage in Virac. Araw gets 20m back and lasts until the end of 30 Nov."
}

test "a notice gives a delayed bundle's start, and leaves out one that's unchanged" {
  bundles = ["A,hours,1,,2026-11-01 08:00,", "B,hours,2,,,A", "C,hours,2,,,B"]
  expect notice_for(bundles, "2026-11-01 10:00,2026-11-01 13:00")
    == "Sorry for the outage in Virac. B gets 3h back and lasts until 1 Nov 14:00. "
      + "C now starts 1 Nov 14:00 and lasts until 1 Nov 16:00."
}

test "a bundle can be delayed and lose time too" {
  bundles = ["Owl,night,1,,2026-11-01 20:00,", "B,hours,2,,,Owl"]
  outages = "2026-11-02 05:00,2026-11-02 06:00\nVirac,2026-11-02 23:30,2026-11-02 23:45"
  expect notice_for(bundles, outages)
    .ends_with("B now starts 2 Nov 23:00, gets 15m back and lasts until 3 Nov 01:15.")
}

test "a customer who lost nothing is told so" {
  expect notice_for(["Owl,night,2,500,2026-11-01 20:00,"], "2026-11-02 10:00,2026-11-02 11:00")
    == "No outage in Virac cost you bundle time, so your expiry stays the same."
}

test "an expiry in a later year has its year" {
  expect notice_for(["Taon,hours,8760,,2026-11-01 08:00,"], "2026-11-02 10:00,2026-11-02 12:00")
    == "Sorry for the outage in Virac. Taon gets 2h back and lasts until 1 Nov 2027 10:00."
}

test "each month has its own name" {
  var dates = List<Text>()
  for month in 1..=12 {
    minute = calendar.parse("2026-{month.zero_pad(2)}-09 12:00") else panic("not a time")
    dates.push(short_date(minute, 2026))
  }

  expect dates.join(",")
    == "9 Jan,9 Feb,9 Mar,9 Apr,9 May,9 Jun,9 Jul,9 Aug,9 Sep,9 Oct,9 Nov,9 Dec"
}

// Reads the time that follows these words as a customer would, who takes a date with no year to be
// in the storm's.
fn time_read_after(words: Str, notice: Str, storm_year: Int) -> Int? {
  rest = try notice.cut_text(words).1
  is_day_end = rest.starts_with("the end of ")
  phrase = rest.trim_prefix("the end of ").cut_text(" and ").0.cut('.').0
  parts = phrase.words().list()
  month = 1 + try time.month_names.find_where(name => name.starts_with(parts[1]))
  year = parts.get(2)?.to_int() else storm_year
  date = try time.Date.of(year, month, try parts[0].to_int())
  of_day = if is_day_end { 1440 } else { try calendar.parse_time_of_day(try parts.last()) }
  date.day_number() * 1440 + of_day
}

// A long outage has to be entered as several rows.
fn in_rows(start: Int, end: Int) -> Text {
  var rows = List<Text>()
  for from in start..end by 180 * 1440 {
    rows.push("{calendar.format(from)},{calendar.format(min(from + 180 * 1440, end))}")
  }

  rows.join("\nVirac,")
}

type HoursInThreeYears = Int where 1 <= it <= 3 * 8760

test "a customer reads each time in a notice as the right one, however far off it is" (
  start: HoursInThreeYears,
  until_storm: HoursInThreeYears,
  storm_length: HoursInThreeYears,
  left: HoursInThreeYears,
  queued: HoursInThreeYears,
) {
  sold = samples.at("01 00:00") + start * 60
  storm = sold + until_storm * 60
  first_end = storm + (storm_length + left) * 60
  notice = notice_for(
    ["A,hours,{until_storm + left},,{calendar.format(sold)},", "B,hours,{queued},,,A"],
    in_rows(storm, storm + storm_length * 60),
  )

  year = calendar.date_of(storm).year
  expect time_read_after("back and lasts until ", notice, year) == first_end
  second = notice.cut_text(". B ").1 else panic("B isn't in the notice")
  expect time_read_after("now starts ", second, year) == first_end
  expect time_read_after("lasts until ", second, year) == first_end + queued * 60
}

// The texts for a queue of one-day bundles, whose first lost two hours in a town that's still down.
fn sms_for(town: Str, names: [Str], start: Str = "2026-11-01 08:00") -> List<Text> {
  bundles = List.filled_by(names.size, at => {
    "{names[at]},hours,24,,{if at == 0 { "{start}," } else { ",{names[at - 1]}" }}"
  })

  settlement = settled(town, bundles, "2026-11-01 10:00,2026-11-01 12:00")
  texts(Settlement { ..settlement, is_still_down: true }, is_sms: true)
}

test "each step is taken only if the notice is still over 160 characters" {
  (length, expected) = each(
    (59, "Sorry for the outage in Virac. X gets 2h back and lasts until 2 Nov 10:00. Repairs"),
    (60, "Sorry for the outage in Virac. X lasts until 2 Nov 10:00. Repairs"),
    (76, "Sorry for the outage in Virac. X lasts until 2 Nov 10:00. Repairs"),
    (77, "X lasts until 2 Nov 10:00. Repairs"),
    (107, "X lasts until 2 Nov 10:00. Repairs"),
    (108, "X lasts until 2 Nov 10:00."),
    (135, "X lasts until 2 Nov 10:00."),
  )
  name = "ñ".repeat(length)
  expect sms_for("Virac", [name])
    == [expected.replace("X", name).replace("Repairs", "Repairs are still going on.")]
}

test "a name that leaves no room for its expiry is followed by a text that has it" {
  name = "ñ".repeat(each(136, 141, 160))
  expect sms_for("Virac", [name]) == [name, "lasts until 2 Nov 10:00. Repairs are still going on."]
}

test "an apology is left out whole, even if the town has a full stop" {
  expect sms_for("Sto. Tomas", ["Surf1", "Chat1", "Call1", "Play1"]) == [
    "Surf1 lasts until 2 Nov 10:00. Chat1 lasts until 3 Nov 10:00. Call1 lasts until 4 Nov 10:00. "
      + "Play1 lasts until 5 Nov 10:00. Repairs are still going on.",
  ]
}

test "a changed bundle that one text has no room for is named in the next" {
  expect sms_for("Virac", ["Surf1", "Chat1", "Call1", "Play1", "Work1", "Game1"]) == [
    "Surf1 lasts until 2 Nov 10:00. Chat1 lasts until 3 Nov 10:00. Call1 lasts until 4 Nov 10:00. "
      + "Play1 lasts until 5 Nov 10:00. Work1 lasts until 6 Nov 10:00.",
    "Game1 lasts until 7 Nov 10:00. Repairs are still going on.",
  ]
}

test "a notice that nothing changed loses its closing, and then is cut" {
  (length, ending) = each(
    (66, " cost you bundle time, so your expiry stays the same. Repairs are still going on."),
    (67, " cost you bundle time, so your expiry stays the same."),
    (94, " cost you bundle time, so your expiry stays the same."),
    (95, " cost you bundle time, so your expiry stays the same"),
    (146, ""),
  )
  town = "ñ".repeat(length)
  expect sms_for(town, ["Surf1"], start: "2026-10-01 08:00") == ["No outage in {town}{ending}"]
}

test "a town that's longer than an SMS doesn't run on into another" {
  expect sms_for("ñ".repeat(200), ["Surf1"], start: "2026-10-01 08:00")
    == ["No outage in {"ñ".repeat(147)}"]
}

test "whatever a name's length, all of it arrives, and so does each whole expiry" {
  name = "ñ".repeat(each(1..=500))
  sent = sms_for("Virac", [name, "Chat1", "{name}2"])
  expect sent.all(text => text.char_count() <= 160)
  expect sent.sum(text => text.count("ñ")) == 2 * name.char_count()
  for day in 2..=4 {
    expect sent.count(text => text.contains("lasts until {day} Nov 10:00.")) == 1
  }
}
