// A slow model of the whole command, which lives through 30 days a minute at a time. It's written
// from the rules in README.md, and must call none of the program's code.
import random

// Times cluster around every second hour, so that they often tie or miss by a minute.
type Slot = Int where 0 <= it < 72
type Nudge = Int where 0 <= it <= 2
data Instant { slot: Slot, nudge: Nudge }

type Town = virac | naga
type Spelling = lower | upper | padded
type Kind = hours | midnight | night

// A bundle has a promo's name, which others may share, or else its id for a name.
type Naming = surf | chat | wordy | blank_id | id_twice
type Count = Int where 1 <= it <= 3
type Hours = Int where 1 <= it <= 60
type Hour = Int where 0 <= it < 24
type Megabytes = Int where 1 <= it <= 4096

data Outage { town: Town, spelling: Spelling, first: Instant, second: Instant, is_unrepaired: Bool }
data Bundle { naming: Naming, kind: Kind, hours: Hours, days: Count, daily_mb: Megabytes? }
type Bundles = List<Bundle> where 1 <= it.size <= 3
data Queue { start: Instant, bundles: Bundles }
type Queues = List<Queue> where 1 <= it.size <= 3
data Customer { town: Town, spelling: Spelling, queues: Queues }
type Customers = List<Customer> where it.size <= 3

// The model's 30 days begin on the 27th, and run into the next month.
table Season | month: Month | last_day: Int | next_month: Month {
  typhoon    | :november    | 30            | :december
  leap_day   | :february    | 29            | :march
  epoch      | :before_1970 | 31            | :january
}

table Month   | number: Str | word: Str {
  november    | "2026-11"   | "Nov"
  december    | "2026-12"   | "Dec"
  february    | "2028-02"   | "Feb"
  march       | "2028-03"   | "Mar"
  before_1970 | "1969-12"   | "Dec"
  january     | "1970-01"   | "Jan"
}

pub data Storm {
  season: Season,
  outages: List<Outage>,
  down_until: Instant?,
  customers: Customers,
  dusk: Hour,
  dawn: Hour,
  shuffle_seed: u8,
}

// How the reports change by the next run. The oldest are withdrawn, and the next gets a new end.
pub data Revision {
  withdrawn: Nudge,
  corrected_end: Instant?,
  added: List<Outage>,
  down_until: Instant?,
}

pub fn Storm.revised(self, revision: Revision) -> Storm {
  var outages = copy @outages[min(revision.withdrawn, @outages.size)..]
  if revision.corrected_end is some(second) and outages.size > 0 {
    outages[0] = Outage { ..outages[0], second, is_unrepaired: false }
  }

  Storm { ..self, outages: outages + revision.added, down_until: revision.down_until }
}

// The storm before its last customer came, and before any queue had its third bundle.
pub fn Storm.with_fewer_purchases(self) -> Storm {
  var storm = copy self
  if storm.customers.size > 1 { _ = storm.customers.pop() }
  for edit customer in storm.customers {
    for edit queue in customer.queues { queue.bundles.truncate(2) }
  }

  storm
}

// The tables are without their headers.
pub data Expected {
  expiries: Text = "",
  allowances: Text = "",
  notices: Text = "",
  changes: Text = "",
  report: Text = "",
  sms_notices: Text = "",
  sms_report: Text = "",
  warnings: Text = "",
  stories: Stories = Stories {},
}

fn Instant.minute(self) -> Int { 1440 + @slot * 120 + @nudge - 1 }
fn Outage.start(self) -> Int { min(@first.minute(), @second.minute()) }
fn Outage.end(self) -> Int { max(max(@first.minute(), @second.minute()), @start() + 1) }

// The time that the outage's blank end stands for. One that starts too late for that has an end.
fn Storm.assumed_end(self, outage: Outage) -> Int? {
  until = try @down_until?.minute()
  if outage.is_unrepaired and outage.start() < until { until } else { none }
}

// The place of the first row with a blank end for whose town and start another row has an end.
pub fn Storm.first_stale_row(self) -> Int? {
  finished = @outages.filter(outage => @assumed_end(outage) is none)
  @outages.find_where(outage => {
    @assumed_end(outage) is not none
      and finished.any(other => other.town == outage.town and other.start() == outage.start())
  })
}

fn Bundle.length(self) -> Int {
  if @kind == :hours { @hours } else { @days }
}

fn Town.spelled(self, spelling: Spelling) -> Text {
  match spelling {
    :lower => "{self}"
    :upper => @name.upper_ascii()
    :padded => " {self} "
  }
}

fn time_of_day(minute: Int) -> Text {
  "{(minute / 60 % 24).zero_pad(2)}:{(minute % 60).zero_pad(2)}"
}

fn Season.month_and_day(self, minute: Int) -> (Month, Int) {
  day = 27 + minute / 1440
  if day <= @last_day { (@month, day) } else { (@next_month, day - @last_day) }
}

fn Season.clock(self, minute: Int) -> Text {
  (month, day) = @month_and_day(minute)
  "{month.number}-{day.zero_pad(2)} {time_of_day(minute)}"
}

fn Season.year(self, minute: Int) -> Text { @clock(minute).first_bytes(4) }

// `first_start` is when the customer's first bundle started.
fn Season.day_in_words(self, minute: Int, first_start: Int) -> Text {
  (month, day) = @month_and_day(minute)
  year = if @year(minute) == @year(first_start) { "" } else { " {@year(minute)}" }
  "{day} {month.word}{year}"
}

pub fn Storm.options(self) -> Text {
  night = "--night {@dusk.zero_pad(2)}:00-{@dawn.zero_pad(2)}:00"
  until = @down_until else return night
  "{night} --down-until '{@season.clock(until.minute())}'"
}

pub fn Storm.outages_file(self) -> Text {
  var text = "town,start,end\n"
  for outage in @outages {
    town = outage.town.spelled(outage.spelling)
    end = if @assumed_end(outage) is none { @season.clock(outage.end()) } else { "" }
    text.add("{town},{@season.clock(outage.start())},{end}\n")
  }

  text
}

// A row of the bundles file, by its places in the storm's lists.
data Row { customer: Int, queue: Int, position: Int }

// Customers share their bundles' ids, so that a link to the wrong customer's would show.
fn Row.id(self) -> Text { "q{@queue}b{@position}" }

fn Bundle.name(self, id: Str) -> Text {
  match @naming {
    :surf => "Surf"
    :chat => "Chat"
    :wordy => "{"Piña Jr. ".repeat(16)}Unli"  // Its sentence never fits an SMS, but the name does.
    :blank_id | :id_twice => id
  }
}

// All the customers' rows, mixed together.
fn Storm.rows(self) -> List<Row> {
  var rows = List<Row>(), rng = random.new(@shuffle_seed)
  for id, customer in @customers {
    for number, queue in customer.queues {
      for position in 0..queue.bundles.size {
        rows.push(Row { customer: id, queue: number, position })
      }
    }
  }

  rng.shuffle(edit rows)
  rows
}

pub fn Storm.bundles_file(self) -> Text {
  var text = "customer,town,bundle,kind,length,daily_mb,start,behind,purchase_id\n"
  for row in @rows() {
    customer = @customers[row.customer]
    queue = customer.queues[row.queue]
    bundle = queue.bundles[row.position]
    daily_mb = if bundle.daily_mb is some(amount) { "{amount}" } else { "" }
    ahead = Row { ..row, position: row.position - 1 }
    place = if row.position == 0 {
      "{@season.clock(queue.start.minute())},"
    } else {
      ",{ahead.id()}"
    }

    id = if bundle.naming == :blank_id { "" } else { row.id() }
    text.add("c{row.customer},{customer.town.spelled(customer.spelling)},{bundle.name(row.id())},")
    text.add("{bundle.kind},{bundle.length()},{daily_mb},{place},{id}\n")
  }

  text
}

fn Storm.works_at(self, bundle: Bundle, minute: Int) -> Bool {
  hour = minute / 60 % 24
  if bundle.kind != :night { return true }
  if @dusk < @dawn { @dusk <= hour < @dawn } else { hour >= @dusk or hour < @dawn }
}

fn Storm.down_minutes(self, town: Town) -> List<Bool> {
  var is_down = List.filled(30 * 1440, false)
  for outage in @outages.filter(each => each.town == town) {
    for minute in outage.start()..(@assumed_end(outage) else outage.end()) {
      is_down[minute] = true
    }
  }

  is_down
}

fn starts_a_day(bundle: Bundle, start: Int, minute: Int) -> Bool {
  minute == start or (if bundle.kind == :midnight { minute } else { minute - start }) % 1440 == 0
}

data Sale { end: Int, minutes: Int, days: Int }

fn Storm.sell(self, bundle: Bundle, start: Int) -> Sale {
  night_minutes = List.filled_by(1440, minute => minute).count(minute => @works_at(bundle, minute))
  var sale = Sale { end: start, minutes: 0, days: 0 }
  loop {
    if starts_a_day(bundle, start, sale.end) { sale.days += 1 }
    if @works_at(bundle, sale.end) { sale.minutes += 1 }
    sale.end += 1
    is_over = match bundle.kind {
      :hours => sale.minutes == bundle.hours * 60
      :midnight => sale.end % 1440 == 0 and sale.days == bundle.days
      :night => sale.minutes == bundle.days * night_minutes
    }

    if is_over { return sale }
  }
}

data Day { start: Int, end: Int, has_service: Bool }
data Life { end: Int, lost: Int = 0, days: List<Day> = [] }

fn Storm.live(self, bundle: Bundle, start: Int, owed: Int, is_down: [Bool], told: Life?) -> Life {
  var life = Life { end: start }, used = 0
  var kept_lost: Int? = none
  loop {
    now = life.end
    if used >= owed and (bundle.kind != :midnight or now % 1440 == 0) {
      if told is some(last) and now < last.end { kept_lost = last.lost } else { break }
    }

    if starts_a_day(bundle, start, now) {
      life.days.push(Day { start: now, end: now, has_service: false })
    }

    edit today = life.days[life.days.size - 1]
    today.end += 1
    if @works_at(bundle, now) and not is_down[now] {
      today.has_service = true
      used += 1
    } else if @works_at(bundle, now) and used < owed {
      life.lost += 1
    }

    life.end += 1
  }

  Life { ..life, lost: kept_lost else life.lost }
}

// What became of one bundle.
data Story {
  id: Text,
  name: Text,
  earlier_namesakes: Int,
  old_start: Int,
  sale: Sale,
  start: Int,
  life: Life,
  allowances: List<Allowance>,
}

data Allowance { day: Day, mb: Int }

// What a run said of each customer's bundles.
pub type Stories { by_customer: Map<Int, List<Story>> = Map() }

fn Stories.find(self, customer: Int, id: Str) -> Story? {
  (try @by_customer.get(customer)).first_where(story => story.id == id)
}

// A customer's queues come in the order of the rows that start them.
fn Storm.stories(self, id: Int, last_run: Stories?) -> List<Story> {
  customer = @customers[id]
  is_down = @down_minutes(customer.town)
  var stories = List<Story>()
  for first in @rows().filter(row => row.customer == id and row.position == 0) {
    queue = customer.queues[first.queue]
    var old_start = queue.start.minute(), start = queue.start.minute()
    for position, bundle in queue.bundles {
      sale = @sell(bundle, old_start)
      purchase = Row { ..first, position }.id()
      life = @live(bundle, start, sale.minutes, is_down, last_run?.find(id, purchase)?.life)
      allowances = life.days[sale.days..]
        .filter(day => day.has_service)
        .filter_map(day => bundle.daily_mb.map(mb => Allowance { day, mb }))
      name = bundle.name(purchase)
      earlier_namesakes = stories.count(story => story.name == name)
      stories.push(Story {
        id: purchase,
        name,
        earlier_namesakes,
        old_start,
        sale,
        start,
        life,
        allowances,
      })

      old_start = sale.end
      start = life.end
    }
  }

  stories
}

fn Story.has_changed(self) -> Bool {
  @start != @old_start or @life.end != @sale.end or @life.lost > 0 or @allowances.size > 0
}

fn hours_and_minutes(minutes: Int) -> Text {
  parts = [(minutes / 60, "h"), (minutes % 60, "m")].filter(part => part.0 > 0)
  parts.map(((count, unit)) => "{count}{unit}").join(" ")
}

fn Story.label(self) -> Text {
  if @earlier_namesakes == 0 { @name } else { "{@name} #{@earlier_namesakes + 1}" }
}

fn Story.until(self, season: Season, first_start: Int) -> Text {
  if time_of_day(@life.end) == "00:00" {
    "the end of {season.day_in_words(@life.end - 1440, first_start)}"
  } else {
    "{season.day_in_words(@life.end, first_start)} {time_of_day(@life.end)}"
  }
}

fn Story.sentence(self, season: Season, first_start: Int) -> Text {
  var news = List<Text>()
  if @start != @old_start {
    news.push("now starts {season.day_in_words(@start, first_start)} {time_of_day(@start)}")
  }

  if @life.lost > 0 { news.push("gets {hours_and_minutes(@life.lost)} back") }
  extra = match @allowances {
    [] => ""
    [only] => ", with {only.mb} MB a day for 1 extra day"
    [first, ..] => ", with {first.mb} MB a day for {@allowances.size} extra days"
  }

  "{@label()} {news.join(", ")} and lasts until {@until(season, first_start)}{extra}."
}

fn notice_of(stories: [Story], town: Str, season: Season) -> Text {
  if not stories.any(story => story.has_changed()) {
    return "No outage in {town} cost you bundle time, so your expiry stays the same."
  }

  first_start = stories.map(story => story.old_start).min() else panic("a story has changed")
  var notice = "Sorry for the outage in {town}."
  for story in stories {
    if story.has_changed() { notice.add(" {story.sentence(season, first_start)}") }
  }

  notice
}

fn fits_an_sms(sentences: [Text]) -> Bool { sentences.join(" ").char_list().size <= 160 }

// The model's towns are short, so only a notice with changes can be too long.
fn texts_of(notice: Text, stories: [Story], town: Str, season: Season) -> List<Text> {
  if fits_an_sms([notice]) { return [notice] }

  first_start = stories.map(story => story.old_start).min() else panic("a story has changed")
  var left = stories
    .filter(story => story.has_changed())
    .map(story => "{story.label()} lasts until {story.until(season, first_start)}.")
  closing = if notice.ends_with("going on.") {
    ["Repairs are still going on."]
  } else {
    List<Text>()
  }

  with_opening = ["Sorry for the outage in {town}."] + left + closing
  if fits_an_sms(with_opening) { return [with_opening.join(" ")] }

  var unnamed = left.size, texts = List<Text>()
  left.extend(closing)
  while unnamed > 0 {
    // The model's names and numbers fit in one piece.
    if not fits_an_sms(left[..1]) {
      (label, until) = left[0].cut_text(" lasts until ")
      texts.push(label)
      left[0] = "lasts until {until else panic("every sentence has an expiry")}"
    }

    var count = left.size
    while not fits_an_sms(left[..count]) { count -= 1 }
    texts.push(left[..count].join(" "))
    left.remove_range(0, count)
    unnamed -= count
  }

  texts
}

fn notice_rows(id: Int, texts: [Text]) -> Text {
  texts.map(text => if text.has(',') { "c{id},\"{text}\"\n" } else { "c{id},{text}\n" }).join("")
}

fn Story.report_entry(self, season: Season) -> Text {
  title = if @id == @name { "{@name}" } else { "{@name} ({@id})" }
  if not @has_changed() {
    return "  {title}: unchanged, expires {season.clock(@life.end)}\n"
  }

  headline = if @life.lost > 0 { "lost {hours_and_minutes(@life.lost)}" } else { "delayed" }
  var entry = "  {title}: {headline}\n"
  entry.add("    was  {season.clock(@old_start)} to {season.clock(@sale.end)}\n")
  entry.add("    now  {season.clock(@start)} to {season.clock(@life.end)}\n")
  for each in @allowances {
    period = "{season.clock(each.day.start)} to {season.clock(each.day.end)}"
    entry.add("    plus {each.mb} MB for {period}\n")
  }

  entry
}

fn is_same(one: Allowance, other: Allowance) -> Bool {
  one.day.start == other.day.start and one.mb == other.mb
}

// The bundle's rows in the changes, from their third column on.
fn Story.changes(self, last: Story?, season: Season) -> List<Text> {
  var rows = List<Text>()
  if @start != (last?.start else @old_start) or @life.end != (last?.life.end else @sale.end) {
    rows.push("move,{season.clock(@start)},{season.clock(@life.end)},")
  }

  had = last?.allowances else List<Allowance>()
  gone = had.filter(was => not @allowances.any(now => is_same(was, now)))
  resized =
    @allowances.filter(now => had.any(was => is_same(was, now) and was.day.end != now.day.end))
  added = @allowances.filter(now => not had.any(was => is_same(was, now)))
  for (action, allowances) in [("cancel", gone), ("resize", resized), ("grant", added)] {
    for each in allowances {
      rows.push("{action},{season.clock(each.day.start)},{season.clock(each.day.end)},{each.mb}")
    }
  }

  rows
}

fn Expected.add_bundle(edit self, id: Int, story: Story, season: Season) {
  times = [story.old_start, story.sale.end, story.start, story.life.end]
  @expiries.add("c{id},{story.id},{times.map(at => season.clock(at)).join(",")},")
  @expiries.add("{story.sale.minutes},{story.life.lost},{story.allowances.size}\n")
  for each in story.allowances {
    period = "{season.clock(each.day.start)},{season.clock(each.day.end)}"
    @allowances.add("c{id},{story.id},{period},{each.mb}\n")
  }
}

// A town that's in just one of the files gets one warning. `customers` are in their file's order.
fn Storm.warnings(self, customers: [Customer]) -> Text {
  var warnings = List<Text>(), seen = List<Town>()
  for outage in @outages {
    if not seen.has(outage.town) and not customers.any(each => each.town == outage.town) {
      warnings.push("{outage.town.spelled(outage.spelling).trim()} has outages but no customers")
    }

    seen.push(outage.town)
  }

  for customer in customers {
    if seen.has(customer.town) { continue }
    count = customers.count(each => each.town == customer.town)
    who = if count == 1 { "1 customer" } else { "{count} customers" }
    warnings.push("{customer.town.spelled(customer.spelling).trim()} has {who} but no outages")
    seen.push(customer.town)
  }

  warnings.map(warning => "extend-bundles: warning: {warning}\n").join("")
}

// Customers come in the order that they first appear.
pub fn Storm.expected(self, last_run: Stories? = none) -> Expected {
  var expected = Expected {}, ids = List<Int>()
  for row in @rows() { ids.push_unique(row.customer) }
  expected.warnings = @warnings(ids.map(id => @customers[id]))
  for id in ids {
    spelled = @customers[id].town.spelled(@customers[id].spelling)
    town = spelled.trim()
    stories = @stories(id, last_run)
    changes = stories.flat_map(story => {
      story.changes(last_run?.find(id, story.id), @season).map(row => "c{id},{story.id},{row}\n")
    })

    expected.changes.add(changes.join(""))
    expected.stories.by_customer[id] = stories

    var notice = notice_of(stories, town, @season)
    if @outages.any(each => each.town == @customers[id].town and @assumed_end(each) is not none) {
      notice.add(" Repairs are still going on.")
    }

    texts = texts_of(notice, stories, town, @season)
    if last_run is none or changes.size > 0 {
      expected.notices.add(notice_rows(id, [notice]))
      expected.sms_notices.add(notice_rows(id, texts))
    }

    var entry = if id == ids[0] { "c{id}, {town}\n" } else { "\nc{id}, {town}\n" }
    for story in stories {
      expected.add_bundle(id, story, @season)
      entry.add(story.report_entry(@season))
    }

    expected.report.add("{entry}  Notice: {notice}\n")
    expected.sms_report.add(entry + texts.map(text => "  Notice: {text}\n").join(""))
  }

  expected
}
