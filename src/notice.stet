// The short message that tells a customer what has changed.
import time
import ./calendar { Minute, minutes_per_day, minutes_per_hour }
import ./changes { Changes }
import ./last_run { LastRun }
import ./settlement { Outcome, Settlement }
import ./sms { Sentence }

// Everyone is texted on a first run. After that, only those who have something to apply are.
pub fn should_text(settlement: Settlement, last_run: LastRun?) -> Bool {
  last_run is none
    or settlement.outcomes.any(
      outcome => not Changes.since(last_run, settlement.customer, outcome).is_empty()
    )
}

// What the customer is sent. That's one text, unless one SMS can't name all that has changed.
pub fn texts(settlement: Settlement, is_sms: Bool) -> List<Text> {
  claim if is_sms {
    every text in result { text.char_count() <= 160 }
  }

  claim if not is_sms or in_full(settlement).char_count() <= 160 { result == [in_full(settlement)] }
  claim result.size > 0

  // Shortening leaves out no bundle that has changed, and cuts no expiry, however long its name is.
  claim result == [in_full(settlement)] or every at, outcome in settlement.outcomes {
    number = numbers_by_name(settlement.outcomes)[at]
    outcome.extension.extended == outcome.extension.sold
      or brief_change(outcome, number, first_year(settlement)).is_sent_in(result)
  }

  notice = in_full(settlement)
  if is_sms and not sms.fits(notice) { shorten(settlement) } else { [notice] }
}

fn shorten(settlement: Settlement) -> List<Text> {
  claim result.size > 0 and every text in result { text.char_count() <= 160 }
  claim every sentence in brief_changes(settlement) { sentence.is_sent_in(result) }

  sentences = brief_changes(settlement)
  if sentences.is_empty() { return [sms.cut(nothing_lost(settlement.town))] }

  changes = sentences.map(sentence => sentence.text()).join(" ")
  brief = sms.with_closing("{apology(settlement.town)} {changes}", closing(settlement))
  prove every sentence in sentences { changes.contains(sentence.ending) } by {
    if sentence.text() returns whole { parts_stay_whole(changes, whole, sentence.ending) }
  }

  if sms.fits(brief) { [brief] } else { sms.pack(sentences, closing(settlement)) }
}

proof fn parts_stay_whole(text: [u8], sentence: [u8], part: [u8]) {
  claim if text.contains(sentence) and sentence.ends_with(part) { text.contains(part) }
}

fn in_full(settlement: Settlement) -> Text {
  // A customer is told that nothing changed only if that's so.
  claim result.starts_with("No outage")
    == every outcome in settlement.outcomes { outcome.extension.extended == outcome.extension.sold }

  // Every change is in the notice.
  claim every at, outcome in settlement.outcomes {
    number = numbers_by_name(settlement.outcomes)[at]
    if describe_change(outcome, number, first_year(settlement)) is some(sentence) {
      result.contains(sentence)
    }
  }

  claim if settlement.is_still_down { result.ends_with(" Repairs are still going on.") }

  implied_year = first_year(settlement)
  numbers = numbers_by_name(settlement.outcomes)
  var changes = List<Text>()
  for at, outcome in settlement.outcomes {
    // The list is empty only while no bundle has moved.
    invariant changes.is_empty() == every i in 0..at {
      settlement.outcomes[i].extension.extended == settlement.outcomes[i].extension.sold
    }

    invariant every i in 0..at {
      if describe_change(settlement.outcomes[i], numbers[i], implied_year) is some(sentence) {
        changes.has(sentence)
      }
    }

    if describe_change(outcome, numbers[at], implied_year) is some(change) { changes.push(change) }
  }

  notice = if changes.is_empty() {
    nothing_lost(settlement.town)
  } else {
    "{apology(settlement.town)} {changes.join(" ")}"
  }

  sms.with_closing(notice, closing(settlement))
}

fn apology(town: Str) -> Text { "Sorry for the outage in {town}." }

fn nothing_lost(town: Str) -> Text {
  "No outage in {town} cost you bundle time, so your expiry stays the same."
}

fn closing(settlement: Settlement) -> Str? {
  if settlement.is_still_down { "Repairs are still going on." } else { none }
}

// The year in which the customer's first bundle started. The outage came between that start and
// each date in the notice, so a date in this year is in the outage's year too, and needn't say so.
fn first_year(settlement: Settlement) -> Int? {
  first = try settlement.outcomes.min_by(outcome => outcome.extension.sold.start)
  calendar.date_of(first.extension.sold.start).year
}

// Numbers the bundles of each name from 1, whether or not they've changed.
fn numbers_by_name(outcomes: [Outcome]) -> List<Int> {
  claim result.size == outcomes.size
  claim every at, outcome in outcomes {
    result[at] == 1 + outcomes[..at].count(each => each.bundle.name == outcome.bundle.name)
  }

  var counts = Map<Text, Int>(), numbers = List<Int>()
  for done, outcome in outcomes {
    invariant every name: Text {
      (counts.get(name) else 0) == outcomes[..done].count(each => each.bundle.name == name)
    }

    edit count = counts.get_or_insert(outcome.bundle.name, 0)
    count += 1
    numbers.push(count)
  }

  numbers
}

fn describe_change(outcome: Outcome, number: Int, implied_year: Int?) -> Text? {
  // A bundle is left out only if neither its start nor its expiry has moved.
  claim (result is none)
    == (outcome.extension.extended.start == outcome.extension.sold.start
      and outcome.extension.extended.end == outcome.extension.sold.end)
  claim if result is some(sentence) { sentence.starts_with(outcome.bundle.name) }
  claim if result is some(sentence) { sentence.contains(lasts_until(outcome, implied_year)) }

  extension = outcome.extension
  if extension.extended == extension.sold { return none }

  var sentence = numbered(outcome.bundle.name, number)
  sentence.add(" ")
  is_delayed = extension.extended.start != extension.sold.start
  if is_delayed {
    sentence.add("now starts {short_time(extension.extended.start, implied_year)}")
  }

  if extension.lost_minutes > 0 {
    if is_delayed { sentence.add(", ") }
    sentence.add("gets {duration(extension.lost_minutes)} back")
  }

  // A bundle can keep the expiry of a delay that it no longer has.
  sentence.add(if is_delayed or extension.lost_minutes > 0 { " and" } else { "now" })
  sentence.add(" {lasts_until(outcome, implied_year)}")
  if extension.allowances.first() is some(allowance) {
    days = extension.allowances.size.with_noun("extra day", "extra days")
    sentence.add(", with {allowance.mb} MB a day for {days}")
  }

  "{sentence}."
}

// Just the name and the expiry of each bundle that has changed.
fn brief_changes(settlement: Settlement) -> List<Sentence> {
  claim every at, outcome in settlement.outcomes {
    number = numbers_by_name(settlement.outcomes)[at]
    outcome.extension.extended == outcome.extension.sold
      or result.has(brief_change(outcome, number, first_year(settlement)))
  }

  implied_year = first_year(settlement)
  numbers = numbers_by_name(settlement.outcomes)
  var sentences = List<Sentence>()
  for at, outcome in settlement.outcomes {
    if outcome.extension.extended != outcome.extension.sold {
      sentences.push(brief_change(outcome, numbers[at], implied_year))
    }
  }

  sentences
}

fn brief_change(outcome: Outcome, number: Int, implied_year: Int?) -> Sentence {
  claim result.subject.starts_with(outcome.bundle.name)
  claim result.ending.starts_with(lasts_until(outcome, implied_year))

  Sentence {
    subject: numbered(outcome.bundle.name, number),
    ending: "{lasts_until(outcome, implied_year)}.",
  }
}

fn lasts_until(outcome: Outcome, implied_year: Int?) -> Text {
  "lasts until {short_expiry(outcome.extension.extended.end, implied_year)}"
}

fn numbered(name: Str, number: Int) -> Text {
  if number > 1 { "{name} #{number}" } else { name }
}

pub fn duration(total_minutes: Int) -> Text {
  hours = total_minutes / minutes_per_hour
  minutes = total_minutes % minutes_per_hour
  if hours == 0 { "{minutes}m" } else if minutes == 0 { "{hours}h" } else { "{hours}h {minutes}m" }
}

fn short_date(minute: Minute, implied_year: Int?) -> Text {
  date = calendar.date_of(minute)
  day = "{date.day} {time.month_names[date.month - 1][..3]}"
  if date.year == implied_year { day } else { "{day} {date.year}" }
}

fn short_time(minute: Minute, implied_year: Int?) -> Text {
  "{short_date(minute, implied_year)} {calendar.format_time_of_day(minute)}"
}

// "Until 4 Nov 00:00" is easily read as all of the 4th, so a midnight is named by the day it ends.
fn short_expiry(end: Minute, implied_year: Int?) -> Text {
  if end % minutes_per_day == 0 {
    "the end of {short_date(end - 1, implied_year)}"
  } else {
    short_time(end, implied_year)
  }
}
