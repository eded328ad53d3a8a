// Reads the outage reports, and looks them up by town.
import csv
import ./calendar { minutes_per_day }
import ./downtime { Downtime, Span, covers }
import ./names { Name, town_key }
import ./sheet { Time }

// A longer row is taken to have a mistyped date.
const max_outage_days = 180

// A blank end means that the town is still down.
data Report { town: Name, start: Time, end: Time? }

Report is csv.Csv

data Reported {
  name: Text,
  spans: List<Span> = [],
  finished_starts: List<Int> = [],
  blank_lines: Map<Int, Int> = Map(),  // For each start, the first line with it and a blank end.
}

data Town { name: Text, downtime: Downtime }

// Each town is under its `town_key`.
pub type Outages { towns: Map<Text, Town>, still_down: Set<Text>, unaffected: Downtime }
  claim @unaffected.spans.size == 0

pub spec fn Outages.is_down(self, key: Text, minute: Int) -> Bool {
  @towns.get(key) is some(town) and covers(town.downtime.spans, minute)
}

pub fn Outages.has_reports(self, key: Str) -> Bool { @towns.has(key) }

// One of the reports that have been read has the town with this key down in this minute.
spec fn is_reported(key: Text, minute: Int, down_until: Time?) -> Bool {
  any csv.Reader.decode<Report> returned report {
    town_key(report.town) == key
      and (report.end else down_until) is some(end)
      and report.start.minute <= minute < end.minute
  }
}

spec fn has_blank_end(key: Text) -> Bool {
  any csv.Reader.decode<Report> returned report {
    town_key(report.town) == key and report.end is none
  }
}

spec fn has_row(key: Text, start: Int, is_finished: Bool) -> Bool {
  any csv.Reader.decode<Report> returned report {
    town_key(report.town) == key
      and report.start.minute == start
      and (report.end is not none) == is_finished
  }
}

// A blank end is taken as `down_until`, and is refused if there's none.
pub fn Outages.parse(text: Str, down_until: Time? = none) -> Outages {
  // A town is down in just the minutes that one of its own reports covers.
  claim if succeeds {
    every key: Text {
      every minute: Int {
        result.is_down(key, minute) == is_reported(key, minute, down_until)
      }
    }
  }

  claim if succeeds {
    every key: Text {
      result.has_reports(key)
        == any csv.Reader.decode<Report> returned report { town_key(report.town) == key }
    }
  }

  claim if succeeds {
    every key: Text { result.still_down.has(key) == has_blank_end(key) }
  }

  // No one row, whatever is mistyped in it, gives away more than 180 days.
  claim if succeeds {
    every csv.Reader.decode<Report> returned report {
      (report.end else down_until) is some(end) and end.minute - report.start.minute <= 180 * 1440
    }
  }

  // An outage that's known to be over doesn't also count as going on.
  claim if succeeds {
    every key: Text {
      every start: Int {
        not (has_row(key, start, is_finished: true) and has_row(key, start, is_finished: false))
      }
    }
  }

  reports = read_reports(text, down_until)
  refuse_stale_rows(reports)
  var towns = Map<Text, Town>(), still_down = Set<Text>()
  for key, reported in reports {
    invariant every each: Text {
      towns.has(each) == (reports.has(each) and not _rest.has(each))
    }

    invariant every each: Text {
      still_down.has(each) == (towns.has(each) and not reports[each].blank_lines.is_empty())
    }

    invariant every each, town in towns {
      every minute: Int {
        covers(town.downtime.spans, minute) == covers(reports[each].spans, minute)
      }
    }

    towns[key] = Town { name: reported.name, downtime: Downtime.of(reported.spans) }
    if not reported.blank_lines.is_empty() { still_down.add(key) }
  }

  Outages { towns, still_down, unaffected: Downtime.of([]) }
}

// Each town's reports, under its key.
fn read_reports(text: Str, down_until: Time?) -> Map<Text, Reported> {
  claim if succeeds {
    every key: Text {
      every minute: Int {
        (result.get(key) is some(town) and covers(town.spans, minute))
          == is_reported(key, minute, down_until)
      }
    }
  }

  claim if succeeds {
    every key: Text {
      result.has(key)
        == any csv.Reader.decode<Report> returned report { town_key(report.town) == key }
    }
  }

  claim if succeeds {
    every key: Text {
      (result.get(key) is some(town) and not town.blank_lines.is_empty()) == has_blank_end(key)
    }
  }

  claim if succeeds {
    every csv.Reader.decode<Report> returned report {
      result.get(town_key(report.town)) is some(town)
        and if report.end is none {
          town.blank_lines.has(report.start.minute)
        } else {
          town.finished_starts.has(report.start.minute)
        }
    }
  }

  var reports = Map<Text, Reported>()
  sheet.each_row<Report>(text, (report, line) => {
    end = (report.end else down_until) else fail sheet.invalid(line, "end: {Time.misfit}")

    if end.minute <= report.start.minute {
      fail sheet.invalid(line, "the outage must end after it starts")
    }

    if end.minute - report.start.minute > max_outage_days * minutes_per_day {
      fail sheet.invalid(line, "an outage can't be longer than {max_outage_days} days")
    }

    span = Span { start: report.start.minute, end: end.minute }
    edit town = reports.get_or_insert(town_key(report.town), Reported { name: report.town })
    town.spans.push(span)
    if report.end is none {
      _ = town.blank_lines.get_or_insert(span.start, line)
    } else {
      town.finished_starts.push(span.start)
    }
  })

  reports
}

// A blank end that's left in after its outage has finished would go on earning time.
fn refuse_stale_rows(reports: Map<Text, Reported>) {
  claim succeeds == every _, town in reports {
    every start in town.finished_starts { not town.blank_lines.has(start) }
  }

  var lines = List<Int>()
  for _, town in reports {
    for start in town.finished_starts {
      if town.blank_lines.get(start) is some(line) { lines.push(line) }
    }
  }

  if lines.min() is some(line) {
    problem = "end is blank, but another row with this town and start has an end"
    fail sheet.invalid(line, "{problem}, so one of the two must go")
  }
}

pub fn Outages.in_town(self, town: Str) -> read Downtime {
  claim every minute: Int {
    covers(result.spans, minute) == @is_down(town_key(town), minute)
  }

  found = @towns.get(town_key(town)) else return @unaffected
  found.downtime
}

pub fn Outages.is_still_down(self, town: Str) -> Bool {
  claim result == @still_down.has(town_key(town))

  // Working out a key for every customer takes time, which most runs can save.
  not @still_down.is_empty() and @still_down.has(town_key(town))
}

// The towns that have outages and aren't among these, spelled as they were first reported.
pub fn Outages.towns_other_than(self, towns: [Text]) -> List<Text> {
  var keys = Set<Text>()
  for town in towns { keys.add(town_key(town)) }
  @towns.filter_map((key, town) => if keys.has(key) { none } else { town.name })
}
