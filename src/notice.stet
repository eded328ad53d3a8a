// The short message that tells a customer what has changed.
import time
import ./calendar { Minute, minutes_per_day, minutes_per_hour }
import ./changes { Changes }
import ./last_run { LastRun }
import ./settlement { Outcome, Settlement }
import ./sms { Sentence }

// All that a customer is to be told, whether in full or in brief.
data Notice { town: Str, mentions: List<Mention>, closing: Str? }

// A bundle that has changed. `number` tells it from others of its name, and a date in
// `implied_year` is written without its year.
data Mention { outcome: read Outcome, number: Int, implied_year: Int? }

// Everyone is texted on a first run. After that, only those who have something to apply are.
pub fn should_text(settlement: Settlement, last_run: LastRun?) -> Bool {
  last_run is none
    or settlement.outcomes.any(
      outcome => not Changes.since(last_run, settlement.customer, outcome).is_empty()
    )
}

// What the customer is sent. That's one text, unless one SMS can't name all that has changed.
pub fn texts(settlement: Settlement, is_sms: Bool) -> List<Text> {
  claim if is_sms {
    every text in result { text.char_count() <= 160 }
  }

  claim if not is_sms or Notice.of(settlement).in_full().char_count() <= 160 {
    result == [Notice.of(settlement).in_full()]
  }

  claim result.size > 0

  // Shortening leaves out no bundle that has changed, and cuts no expiry, however long its name is.
  claim result == [Notice.of(settlement).in_full()] or every at, outcome in settlement.outcomes {
    number = numbers_by_name(settlement.outcomes)[at]
    mention = Mention { outcome, number, implied_year: first_year(settlement) }
    outcome.extension.is_as_sold() or mention.in_brief().is_sent_in(result)
  }

  notice = Notice.of(settlement)
  full = notice.in_full()
  if is_sms and not sms.fits(full) { notice.shortened() } else { [full] }
}

fn Notice.of(settlement: Settlement) -> Notice {
  // It mentions every bundle that has changed, and no other.
  claim every at, outcome in settlement.outcomes {
    number = numbers_by_name(settlement.outcomes)[at]
    mention = Mention { outcome, number, implied_year: first_year(settlement) }
    outcome.extension.is_as_sold() or result.mentions.has(mention)
  }

  claim every mention in result.mentions {
    settlement.outcomes.has(mention.outcome) and not mention.outcome.extension.is_as_sold()
  }

  claim if settlement.is_still_down { result.closing == "Repairs are still going on." }

  implied_year = first_year(settlement)
  numbers = numbers_by_name(settlement.outcomes)
  var mentions = List<Mention>()
  for at, outcome in settlement.outcomes {
    if outcome.extension.has_changed() {
      mentions.push(Mention { outcome, number: numbers[at], implied_year })
    }
  }

  closing: Str? = if settlement.is_still_down { "Repairs are still going on." } else { none }
  Notice { town: settlement.town, mentions, closing }
}

// The year in which the customer's first bundle started. The outage came between that start and
// each date in the notice, so a date in this year is in the outage's year too, and needn't say so.
fn first_year(settlement: Settlement) -> Int? {
  first = try settlement.outcomes.min_by(outcome => outcome.extension.sold.start)
  calendar.date_of(first.extension.sold.start).year
}

// Numbers the bundles of each name from 1, whether or not they've changed.
fn numbers_by_name(outcomes: [Outcome]) -> List<Int> {
  claim result.size == outcomes.size
  claim every at, outcome in outcomes {
    result[at] == 1 + outcomes[..at].count(each => each.bundle.name == outcome.bundle.name)
  }

  var counts = Map<Text, Int>(), numbers = List<Int>()
  for done, outcome in outcomes {
    invariant every name: Text {
      (counts.get(name) else 0) == outcomes[..done].count(each => each.bundle.name == name)
    }

    edit count = counts.get_or_insert(outcome.bundle.name, 0)
    count += 1
    numbers.push(count)
  }

  numbers
}

fn Notice.in_full(self) -> Text {
  // A customer is told that nothing changed only if that's so.
  claim result.starts_with("No outage") == @mentions.is_empty()

  claim every mention in @mentions { result.contains(mention.in_full()) }
  claim if @closing is some(closing) { result.ends_with(" {closing}") }

  if @mentions.is_empty() { return sms.with_closing(nothing_lost(@town), @closing) }
  changes = @mentions.map(mention => mention.in_full()).join(" ")
  sms.with_closing("{apology(@town)} {changes}", @closing)
}

fn Notice.shortened(self) -> List<Text> {
  claim result.size > 0 and every text in result { text.char_count() <= 160 }
  claim every mention in @mentions { mention.in_brief().is_sent_in(result) }

  if @mentions.is_empty() { return [sms.cut(nothing_lost(@town))] }

  sentences = @mentions.map(mention => mention.in_brief())
  changes = sentences.map(sentence => sentence.text()).join(" ")
  brief = sms.with_closing("{apology(@town)} {changes}", @closing)
  prove every sentence in sentences { changes.contains(sentence.ending) } by {
    if sentence.text() returns whole { parts_stay_whole(changes, whole, sentence.ending) }
  }

  if sms.fits(brief) { [brief] } else { sms.pack(sentences, @closing) }
}

proof fn parts_stay_whole(text: [u8], sentence: [u8], part: [u8]) {
  claim if text.contains(sentence) and sentence.ends_with(part) { text.contains(part) }
}

fn apology(town: Str) -> Text { "Sorry for the outage in {town}." }

fn nothing_lost(town: Str) -> Text {
  "No outage in {town} cost you bundle time, so your expiry stays the same."
}

fn Mention.in_full(self) -> Text {
  claim result.starts_with(@outcome.bundle.name) and result.contains(@lasts_until())

  extension = @outcome.extension
  var sentence = @label()
  sentence.add(" ")
  is_delayed = extension.extended.start != extension.sold.start
  if is_delayed {
    sentence.add("now starts {short_time(extension.extended.start, @implied_year)}")
  }

  if extension.lost_minutes > 0 {
    if is_delayed { sentence.add(", ") }
    sentence.add("gets {duration(extension.lost_minutes)} back")
  }

  // A bundle can keep the expiry of a delay that it no longer has.
  sentence.add(if is_delayed or extension.lost_minutes > 0 { " and" } else { "now" })
  sentence.add(" {@lasts_until()}")
  if extension.allowances.first() is some(allowance) {
    days = extension.allowances.size.with_noun("extra day", "extra days")
    sentence.add(", with {allowance.mb} MB a day for {days}")
  }

  "{sentence}."
}

// Just its name and its expiry.
fn Mention.in_brief(self) -> Sentence {
  claim result.subject.starts_with(@outcome.bundle.name)
  claim result.ending.starts_with(@lasts_until())

  Sentence { subject: @label(), ending: "{@lasts_until()}." }
}

fn Mention.label(self) -> Text {
  if @number > 1 { "{@outcome.bundle.name} #{@number}" } else { @outcome.bundle.name }
}

fn Mention.lasts_until(self) -> Text {
  "lasts until {short_expiry(@outcome.extension.extended.end, @implied_year)}"
}

pub fn duration(total_minutes: Int) -> Text {
  hours = total_minutes / minutes_per_hour
  minutes = total_minutes % minutes_per_hour
  if hours == 0 { "{minutes}m" } else if minutes == 0 { "{hours}h" } else { "{hours}h {minutes}m" }
}

fn short_date(minute: Minute, implied_year: Int?) -> Text {
  date = calendar.date_of(minute)
  day = "{date.day} {time.month_names[date.month - 1][..3]}"
  if date.year == implied_year { day } else { "{day} {date.year}" }
}

fn short_time(minute: Minute, implied_year: Int?) -> Text {
  "{short_date(minute, implied_year)} {calendar.format_time_of_day(minute)}"
}

// "Until 4 Nov 00:00" is easily read as all of the 4th, so a midnight is named by the day it ends.
fn short_expiry(end: Minute, implied_year: Int?) -> Text {
  if end % minutes_per_day == 0 {
    "the end of {short_date(end - 1, implied_year)}"
  } else {
    short_time(end, implied_year)
  }
}
