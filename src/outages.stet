// Reads the outage reports, and looks them up by town.
import csv
import ./calendar { minutes_per_day }
import ./downtime { Downtime, Span, covers }
import ./names { Name, town_key }
import ./sheet { Time }

// A longer row is taken to have a mistyped date.
const max_outage_days = 180

data Report { town: Name, start: Time, end: Time }

Report is csv.Csv

data Town { name: Text, downtime: Downtime }

// Each town is under its `town_key`.
pub type Outages { towns: Map<Text, Town>, unaffected: Downtime }
  claim @unaffected.spans.size == 0

pub spec fn Outages.is_down(self, key: Text, minute: Int) -> Bool {
  @towns.get(key) is some(town) and covers(town.downtime.spans, minute)
}

pub fn Outages.has_reports(self, key: Str) -> Bool { @towns.has(key) }

// One of the reports that have been read has the town with this key down in this minute.
spec fn is_reported(key: Text, minute: Int) -> Bool {
  any csv.Reader.decode<Report> returned report {
    town_key(report.town) == key and report.start.minute <= minute < report.end.minute
  }
}

pub fn Outages.parse(text: Str) -> Outages {
  // A town is down in just the minutes that one of its own reports covers.
  claim if succeeds {
    every key: Text {
      every minute: Int { result.is_down(key, minute) == is_reported(key, minute) }
    }
  }

  claim if succeeds {
    every key: Text {
      result.has_reports(key)
        == any csv.Reader.decode<Report> returned report { town_key(report.town) == key }
    }
  }

  // No one row, whatever is mistyped in it, gives away more than 180 days.
  claim if succeeds {
    every csv.Reader.decode<Report> returned report {
      report.end.minute - report.start.minute <= 180 * 1440
    }
  }

  reports = read_reports(text)
  var towns = Map<Text, Town>()
  for key, (name, spans) in reports {
    invariant every each: Text {
      towns.has(each) == (reports.has(each) and not _rest.has(each))
    }

    invariant every each, town in towns {
      every minute: Int {
        covers(town.downtime.spans, minute) == covers(reports[each].1, minute)
      }
    }

    towns[key] = Town { name, downtime: Downtime.of(spans) }
  }

  Outages { towns, unaffected: Downtime.of([]) }
}

// Each town's name and reported spans, under its key.
fn read_reports(text: Str) -> Map<Text, (Text, List<Span>)> {
  claim if succeeds {
    every key: Text {
      every minute: Int {
        (result.get(key) is some(town) and covers(town.1, minute)) == is_reported(key, minute)
      }
    }
  }

  claim if succeeds {
    every key: Text {
      result.has(key)
        == any csv.Reader.decode<Report> returned report { town_key(report.town) == key }
    }
  }

  var reports = Map<Text, (Text, List<Span>)>()
  sheet.each_row<Report>(text, (report, line) => {
    if report.end.minute <= report.start.minute {
      fail sheet.invalid(line, "the outage must end after it starts")
    }

    if report.end.minute - report.start.minute > max_outage_days * minutes_per_day {
      fail sheet.invalid(line, "an outage can't be longer than {max_outage_days} days")
    }

    span = Span { start: report.start.minute, end: report.end.minute }
    reports.get_or_insert(town_key(report.town), (report.town, [])).1.push(span)
  })

  reports
}

pub fn Outages.in_town(self, town: Str) -> read Downtime {
  claim every minute: Int {
    covers(result.spans, minute) == @is_down(town_key(town), minute)
  }

  found = @towns.get(town_key(town)) else return @unaffected
  found.downtime
}

// The towns that have outages and aren't among these, spelled as they were first reported.
pub fn Outages.towns_other_than(self, towns: [Text]) -> List<Text> {
  var keys = Set<Text>()
  for town in towns { keys.add(town_key(town)) }
  @towns.filter_map((key, town) => if keys.has(key) { none } else { town.name })
}
