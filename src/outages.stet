// Reads the outage reports, and looks them up by town.
import csv
import unicode
import ./downtime { Downtime, Span }
import ./sheet { Name, Time }

data Report { town: Name, start: Time, end: Time }

Report is csv.Csv

data Town { name: Text, downtime: Downtime }

// Each town is under its `unicode.name_key`.
pub type Outages { towns: Map<Text, Town>, unaffected: Downtime }

pub fn Outages.parse(text: Str) -> Outages {
  var reports = Map<Text, (Text, List<Span>)>()
  sheet.each_row<Report>(text, (report, line) => {
    if report.end.minute <= report.start.minute {
      fail sheet.invalid(line, "the outage must end after it starts")
    }

    span = Span { start: report.start.minute, end: report.end.minute }
    reports.get_or_insert(unicode.name_key(report.town), (report.town, [])).1.push(span)
  })

  var towns = Map<Text, Town>()
  for key, (name, spans) in reports { towns[key] = Town { name, downtime: Downtime.of(spans) } }
  Outages { towns, unaffected: Downtime.of([]) }
}

pub fn Outages.in_town(self, town: Str) -> read Downtime {
  found = @towns.get(unicode.name_key(town)) else return @unaffected
  found.downtime
}

// The towns that have outages and aren't among these, spelled as they were first reported.
pub fn Outages.towns_other_than(self, names: [Text]) -> List<Text> {
  var keys = Set<Text>()
  for name in names { keys.add(unicode.name_key(name)) }
  @towns.filter_map((key, town) => if keys.has(key) { none } else { town.name })
}
