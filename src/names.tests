// What can't be seen in a name never costs a customer their time, or splits them in two.
import ./customers
import ./outages { Outages }
import ./samples { bundles_header, outages_header, span }
import ./towns

// Every character with this Unicode property, but for those that no name may hold.
fn chars_with(property: Str) -> List<Char> {
  var chars = List<Char>()
  ranges = unicode.property_ranges(property) else panic("not a property")
  for range in ranges.chunks(2) {
    for code in range[0]..=range[1] { chars.push(Char.of(u32(code)) else panic("a surrogate")) }
  }

  chars.filter(char => not char.is_unsafe_to_print())
}

// The other ways to write what's seen as "San Jose".
fn look_alikes() -> List<Text> {
  var names = List<Text>()
  for gap in chars_with("White_Space") {
    names.append(["San{gap} Jose", "San {gap}{gap}Jose"])
    if gap != ' ' {
      names.append(["San{gap}Jose", "{gap}San Jose", "San Jose{gap}"])
    }
  }

  for unseen in chars_with("Default_Ignorable_Code_Point") {
    names.append(["{unseen} San Jose", "Sa{unseen}n Jose", "San {unseen} Jose", "San Jose{unseen}"])
  }

  names
}

fn outage_in(town: Str) -> Outages {
  Outages.parse("{outages_header}{town},2026-11-01 10:00,2026-11-01 12:00")
}

// The first row has "San Jose" as both its customer and its town.
fn with_second_row(customer: Str, town: Str) -> Text {
  rows = """
    San Jose,San Jose,A,hours,1,,2026-11-01 08:00,
    {customer},{town},B,hours,1,,2026-11-01 08:00,
    """
  everyone = customers.parse(bundles_header + rows) catch e { return e.message }
  everyone.size.with_noun("customer", "customers")
}

test "a town is the same however its spaces and invisible characters differ, in either file" {
  plain = outage_in("San Jose")
  for town in look_alikes() {
    expect plain.in_town(town).downtime.spans == [span("01 10:00", "01 12:00")]
    expect towns.unmatched(plain, [town]).without_customers.is_empty()
    expect outage_in(town).in_town("San Jose").downtime.spans == [span("01 10:00", "01 12:00")]
    expect with_second_row("San Jose", town) == "1 customer"
  }
}

test "a customer who only looks like another is refused" {
  for customer in look_alikes() {
    expect with_second_row(customer, "San Jose")
      == "customer: can't hold invisible characters or unusual spaces, on line 3"
  }
}

test "names that look different stay apart" {
  name = each("SanJose", "San José", "San Jose 2", "San-Jose")
  expect outage_in("San Jose").in_town(name).downtime.spans.is_empty()
  expect with_second_row(name, "San Jose") == "2 customers"
}
