// A slow model of the whole command, which lives through November 2026 a minute at a time. It's
// written from the rules in README.md, and must call none of the program's code.

// Times cluster around every second hour, so that they often tie or miss by a minute.
type Slot = Int where 0 <= it < 72
type Nudge = Int where 0 <= it <= 2
data Instant { slot: Slot, nudge: Nudge }

type Town = virac | naga
type Kind = hours | midnight | night
type Count = Int where 1 <= it <= 3
type Hours = Int where 1 <= it <= 60
type Hour = Int where 0 <= it < 24

data Outage { town: Town, first: Instant, second: Instant }
data Bundle { kind: Kind, hours: Hours, days: Count, has_allowance: Bool }
type Bundles = List<Bundle> where 1 <= it.size <= 3
data Customer { town: Town, start: Instant, queue: Bundles }
type Customers = List<Customer> where it.size <= 3

pub data Storm { outages: List<Outage>, customers: Customers, dusk: Hour, dawn: Hour }

pub data Expected { expiries: Text = "", allowances: Text = "" }

fn Instant.minute(self) -> Int { 1440 + @slot * 120 + @nudge - 1 }
fn Outage.start(self) -> Int { min(@first.minute(), @second.minute()) }
fn Outage.end(self) -> Int { max(max(@first.minute(), @second.minute()), @start() + 1) }

fn Bundle.length(self) -> Int {
  if @kind == :hours { @hours } else { @days }
}

fn clock(minute: Int) -> Text {
  day = minute / 1440 + 1
  "2026-11-{day.zero_pad(2)} {(minute / 60 % 24).zero_pad(2)}:{(minute % 60).zero_pad(2)}"
}

pub fn Storm.night_option(self) -> Text { "--night {@dusk.zero_pad(2)}:00-{@dawn.zero_pad(2)}:00" }

pub fn Storm.outages_file(self) -> Text {
  rows = @outages.map(each => "{each.town},{clock(each.start())},{clock(each.end())}\n")
  "town,start,end\n{rows.join("")}"
}

// Each queue is listed from its last bundle to its first.
pub fn Storm.bundles_file(self) -> Text {
  var text = "customer,town,bundle,kind,length,daily_mb,start,behind\n"
  for id, customer in @customers {
    for at, bundle in reverse customer.queue {
      daily_mb = if bundle.has_allowance { "500" } else { "" }
      place = if at == 0 { "{clock(customer.start.minute())}," } else { ",b{at - 1}" }
      text.add("c{id},{customer.town},b{at},{bundle.kind},{bundle.length()},{daily_mb},{place}\n")
    }
  }

  text
}

fn Storm.works_at(self, bundle: Bundle, minute: Int) -> Bool {
  hour = minute / 60 % 24
  if bundle.kind != :night { return true }
  if @dusk < @dawn { @dusk <= hour < @dawn } else { hour >= @dusk or hour < @dawn }
}

fn Storm.down_minutes(self, town: Town) -> List<Bool> {
  var is_down = List.filled(30 * 1440, false)
  for outage in @outages.filter(each => each.town == town) {
    for minute in outage.start()..outage.end() { is_down[minute] = true }
  }

  is_down
}

fn starts_a_day(bundle: Bundle, start: Int, minute: Int) -> Bool {
  minute == start or (if bundle.kind == :midnight { minute } else { minute - start }) % 1440 == 0
}

data Sale { end: Int, minutes: Int, days: Int }

fn Storm.sell(self, bundle: Bundle, start: Int) -> Sale {
  night_minutes = List.filled_by(1440, minute => minute).count(minute => @works_at(bundle, minute))
  var sale = Sale { end: start, minutes: 0, days: 0 }
  loop {
    if starts_a_day(bundle, start, sale.end) { sale.days += 1 }
    if @works_at(bundle, sale.end) { sale.minutes += 1 }
    sale.end += 1
    is_over = match bundle.kind {
      :hours => sale.minutes == bundle.hours * 60
      :midnight => sale.end % 1440 == 0 and sale.days == bundle.days
      :night => sale.minutes == bundle.days * night_minutes
    }

    if is_over { return sale }
  }
}

data Day { start: Int, end: Int, has_service: Bool }
data Life { end: Int, lost: Int = 0, days: List<Day> = [] }

fn Storm.live(self, bundle: Bundle, start: Int, owed: Int, is_down: [Bool]) -> Life {
  var life = Life { end: start }, used = 0
  while used < owed or (bundle.kind == :midnight and life.end % 1440 != 0) {
    now = life.end
    if starts_a_day(bundle, start, now) {
      life.days.push(Day { start: now, end: now, has_service: false })
    }

    edit today = life.days[life.days.size - 1]
    today.end += 1
    if @works_at(bundle, now) and not is_down[now] {
      today.has_service = true
      used += 1
    } else if @works_at(bundle, now) and used < owed {
      life.lost += 1
    }

    life.end += 1
  }

  life
}

// The rows of the two tables, without their headers.
pub fn Storm.expected(self) -> Expected {
  var expected = Expected {}
  for id, customer in @customers {
    is_down = @down_minutes(customer.town)
    var old_start = customer.start.minute(), start = customer.start.minute()
    for at, bundle in customer.queue {
      sale = @sell(bundle, old_start)
      life = @live(bundle, start, sale.minutes, is_down)
      restored = life.days[sale.days..].filter(day => bundle.has_allowance and day.has_service)
      times = [old_start, sale.end, start, life.end].map(minute => clock(minute)).join(",")
      expected.expiries.add("c{id},b{at},{times},{sale.minutes},{life.lost},{restored.size}\n")
      for day in restored {
        expected.allowances.add("c{id},b{at},{clock(day.start)},{clock(day.end)},500\n")
      }

      old_start = sale.end
      start = life.end
    }
  }

  expected
}
