// When a town had no service, put together from reports that may overlap.

// The minutes from `start` up to, and not including, `end`.
pub data Span { start: Int, end: Int } where start < end

pub spec fn covers(spans: [Span], minute: Int) -> Bool {
  any span in spans { span.start <= minute < span.end }
}

pub type Downtime { pub readonly spans: List<Span> }
  // The spans are in order, and no minute is in two of them.
  claim every i in 0..@spans.size {
    every j in i + 1..@spans.size { @spans[i].end < @spans[j].start }
  }

pub fn Downtime.of(reports: [Span]) -> Downtime {
  // The town is down in just the minutes that some report covers.
  claim every minute: Int { covers(result.spans, minute) == covers(reports, minute) }

  sorted = reports.sorted_by(report => report.start)
  var spans = List<Span>()
  for at, report in sorted {
    invariant every span in spans {
      every later in sorted[at..] { span.start <= later.start }
    }

    invariant every minute: Int { covers(spans, minute) == covers(sorted[..at], minute) }

    if spans.last() is some(last) and report.start <= last.end {
      spans[spans.size - 1] = Span { start: last.start, end: max(last.end, report.end) }
    } else {
      spans.push(report)
    }
  }

  Downtime { spans }
}
