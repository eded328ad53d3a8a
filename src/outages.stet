// Reads the outage reports, and looks them up by town.
import csv
import unicode
import ./downtime { Downtime, Span }
import ./sheet { Name, Time }

data Report { town: Name, start: Time, end: Time }

Report is csv.Csv

// Each town is under its `unicode.name_key`.
pub type Outages { towns: Map<Text, Downtime>, unaffected: Downtime }

pub fn Outages.parse(text: Str) -> Outages {
  var reports = Map<Text, List<Span>>()
  sheet.each_row<Report>(text, (report, line) => {
    if report.end.minute <= report.start.minute {
      fail sheet.invalid(line, "the outage must end after it starts")
    }

    span = Span { start: report.start.minute, end: report.end.minute }
    reports.get_or_insert(unicode.name_key(report.town), []).push(span)
  })

  var towns = Map<Text, Downtime>()
  for town, spans in reports { towns[town] = Downtime.of(spans) }
  Outages { towns, unaffected: Downtime.of([]) }
}

pub fn Outages.in_town(self, town: Str) -> read Downtime {
  @towns.get(unicode.name_key(town)) else @unaffected
}
