// Reads the outage reports, and looks them up by town.
import csv
import ./calendar { minutes_per_day }
import ./downtime { Downtime, Span, covers }
import ./names { Name, town_key }
import ./sheet { Time }

// A longer row is taken to have a mistyped date.
const max_outage_days = 180

// A blank end means that the town is still down.
data OutageRow { town: Name, start: Time, end: Time? }

OutageRow is csv.Csv

// One row as it was accepted, with any blank end filled in.
data Outage { span: Span, is_finished: Bool, line: Int }

// One town's rows, in the file's order.
data TownRows { name: Text, outages: List<Outage> = [] }

// What a town's rows add up to. Its name is spelled as it was first reported.
pub data Town { name: Text, downtime: Downtime, is_still_down: Bool }

// Each town is under its `town_key`, and `unreported` stands in for any that has no rows.
pub type Outages { pub readonly towns: Map<Text, Town>, unreported: Town }
  claim @unreported.downtime.spans.size == 0 and not @unreported.is_still_down

pub spec fn Outages.is_down(self, key: Text, minute: Int) -> Bool {
  @towns.get(key) is some(town) and covers(town.downtime.spans, minute)
}

pub spec fn Outages.is_still_down(self, key: Text) -> Bool {
  @towns.get(key) is some(town) and town.is_still_down
}

// One of the reports that have been read has the town with this key down in this minute.
spec fn is_reported(key: Text, minute: Int, down_until: Time?) -> Bool {
  any csv.Reader.decode<OutageRow> returned row {
    town_key(row.town) == key
      and (row.end else down_until) is some(end)
      and row.start.minute <= minute < end.minute
  }
}

spec fn has_blank_end(key: Text) -> Bool {
  any csv.Reader.decode<OutageRow> returned row { town_key(row.town) == key and row.end is none }
}

spec fn has_row(key: Text, start: Int, is_finished: Bool) -> Bool {
  any csv.Reader.decode<OutageRow> returned row {
    town_key(row.town) == key and row.start.minute == start and (row.end is not none) == is_finished
  }
}

// A blank end is taken as `down_until`, and is refused if there's none.
pub fn Outages.parse(text: Str, down_until: Time? = none) -> Outages {
  // A town is down in just the minutes that one of its own reports covers.
  claim if succeeds {
    every key: Text {
      every minute: Int {
        result.is_down(key, minute) == is_reported(key, minute, down_until)
      }
    }
  }

  claim if succeeds {
    every key: Text {
      result.towns.has(key)
        == any csv.Reader.decode<OutageRow> returned row { town_key(row.town) == key }
    }
  }

  claim if succeeds {
    every key: Text { result.is_still_down(key) == has_blank_end(key) }
  }

  // No one row, whatever is mistyped in it, gives away more than 180 days.
  claim if succeeds {
    every csv.Reader.decode<OutageRow> returned row {
      (row.end else down_until) is some(end) and end.minute - row.start.minute <= 180 * 1440
    }
  }

  // An outage that's known to be over doesn't also count as going on.
  claim if succeeds {
    every key: Text {
      every start: Int {
        not (has_row(key, start, is_finished: true) and has_row(key, start, is_finished: false))
      }
    }
  }

  rows_by_town = read_rows(text, down_until)
  refuse_stale_rows(rows_by_town)
  var towns = Map<Text, Town>()
  for key, rows in rows_by_town {
    invariant every each: Text {
      towns.has(each) == (rows_by_town.has(each) and not _rest.has(each))
    }

    invariant every each, town in towns {
      town.is_still_down == rows_by_town[each].has_blank_end() and every minute: Int {
        covers(town.downtime.spans, minute) == rows_by_town[each].covers(minute)
      }
    }

    towns[key] = Town.of(rows)
  }

  unreported = Town { name: "", downtime: Downtime.of([]), is_still_down: false }
  Outages { towns, unreported }
}

spec fn TownRows.covers(self, minute: Int) -> Bool {
  any outage in @outages { outage.span.start <= minute < outage.span.end }
}

spec fn TownRows.has_blank_end(self) -> Bool {
  any outage in @outages { not outage.is_finished }
}

spec fn TownRows.has_row(self, start: Int, is_finished: Bool) -> Bool {
  any outage in @outages {
    outage.span.start == start and outage.is_finished == is_finished
  }
}

fn Town.of(rows: TownRows) -> Town {
  claim every minute: Int { covers(result.downtime.spans, minute) == rows.covers(minute) }
  claim result.is_still_down == rows.has_blank_end()

  Town {
    name: rows.name,
    downtime: Downtime.of(rows.outages.map(outage => outage.span)),
    is_still_down: rows.outages.any(outage => not outage.is_finished),
  }
}

// Each town's rows, under its key.
fn read_rows(text: Str, down_until: Time?) -> Map<Text, TownRows> {
  claim if succeeds {
    every key: Text {
      every minute: Int {
        (result.get(key) is some(rows) and rows.covers(minute))
          == is_reported(key, minute, down_until)
      }
    }
  }

  claim if succeeds {
    every key: Text {
      result.has(key) == any csv.Reader.decode<OutageRow> returned row { town_key(row.town) == key }
    }
  }

  claim if succeeds {
    every key: Text {
      (result.get(key) is some(rows) and rows.has_blank_end()) == has_blank_end(key)
    }
  }

  claim if succeeds {
    every csv.Reader.decode<OutageRow> returned row {
      result.get(town_key(row.town)) is some(rows)
        and rows.has_row(row.start.minute, is_finished: row.end is not none)
    }
  }

  var rows_by_town = Map<Text, TownRows>()
  sheet.each_row<OutageRow>(text, (row, line) => {
    outage = row.accept(line, down_until)
    edit rows = rows_by_town.get_or_insert(town_key(row.town), TownRows { name: row.town })
    rows.outages.push(outage)
  })

  rows_by_town
}

fn OutageRow.accept(self, line: Int, down_until: Time?) -> Outage {
  // With no time to take for a blank, the end is a time like any other. The reader can't tell,
  // since the column is optional, so the blank is refused here in the words that it has for a bad
  // time.
  end = (@end else down_until) else fail sheet.invalid(line, "end: {Time.misfit}")

  if end.minute <= @start.minute {
    fail sheet.invalid(line, "the outage must end after it starts")
  }

  if end.minute - @start.minute > max_outage_days * minutes_per_day {
    fail sheet.invalid(line, "an outage can't be longer than {max_outage_days} days")
  }

  Outage {
    span: Span { start: @start.minute, end: end.minute },
    is_finished: @end is not none,
    line,
  }
}

// A blank end that's left in after its outage has finished would go on earning time.
fn refuse_stale_rows(rows_by_town: Map<Text, TownRows>) {
  claim succeeds == every _, rows in rows_by_town { not rows.has_stale_row() }

  if rows_by_town.filter_map((_, rows) => rows.first_stale_line()).min() is some(line) {
    problem = "end is blank, but another row with this town and start has an end"
    fail sheet.invalid(line, "{problem}, so one of the two must go")
  }
}

spec fn TownRows.has_stale_row(self) -> Bool {
  any outage in @outages {
    outage.is_finished and @has_row(outage.span.start, is_finished: false)
  }
}

fn TownRows.first_stale_line(self) -> Int? {
  claim (result is not none) == @has_stale_row()

  var first_blank_lines = Map<Int, Int>()  // Each is under its row's start.
  for at, outage in @outages {
    invariant every start: Int {
      first_blank_lines.has(start)
        == any done in @outages[..at] { done.span.start == start and not done.is_finished }
    }

    if not outage.is_finished {
      _ = first_blank_lines.get_or_insert(outage.span.start, outage.line)
    }
  }

  var lines = List<Int>()
  for at, outage in @outages {
    invariant (lines.size > 0)
      == any done in @outages[..at] { done.is_finished and first_blank_lines.has(done.span.start) }

    if outage.is_finished and first_blank_lines.get(outage.span.start) is some(line) {
      lines.push(line)
    }
  }

  lines.min()
}

pub fn Outages.in_town(self, name: Str) -> read Town {
  claim every minute: Int {
    covers(result.downtime.spans, minute) == @is_down(town_key(name), minute)
  }

  claim result.is_still_down == @is_still_down(town_key(name))

  @towns.get(town_key(name)) else @unreported
}
