import ./customers
import ./outages { Outages }
import ./samples
import ./settlement { settle }

fn notice_for(bundles: [Str], outage: Str) -> Text {
  rows = bundles.map(bundle => "0917,Virac,{bundle}").join("\n")
  customers = customers.parse("customer,town,bundle,kind,length,daily_mb,start,behind\n{rows}")
  outages = Outages.parse("town,start,end\nVirac,{outage}")
  for_customer(settle(customers[0], outages, samples.night))
}

test "a notice gives the time returned, the expiry and the allowances" {
  expect notice_for(["Surf,hours,72,500,2026-11-01 08:00,"], "2026-11-01 10:00,2026-11-02 11:05")
    == "Sorry for the outage in Virac. Surf gets 25h 5m back and lasts until 5 Nov 09:05, "
      + "with 500 MB a day for 2 extra days."
}

test "a midnight is named by the day that it ends" {
  expect notice_for(["Araw,midnight,1,,2026-11-29 08:00,"], "2026-11-29 10:00,2026-11-29 10:20")
    == "Sorry for the outage in Virac. Araw gets 20m back and lasts until the end of 30 Nov."
}

test "a notice gives a delayed bundle's start, and leaves out one that's unchanged" {
  bundles = ["A,hours,1,,2026-11-01 08:00,", "B,hours,2,,,A", "C,hours,2,,,B"]
  expect notice_for(bundles, "2026-11-01 10:00,2026-11-01 13:00")
    == "Sorry for the outage in Virac. B gets 3h back and lasts until 1 Nov 14:00. "
      + "C now starts 1 Nov 14:00 and lasts until 1 Nov 16:00."
}

test "a bundle can be delayed and lose time too" {
  bundles = ["Owl,night,1,,2026-11-01 20:00,", "B,hours,2,,,Owl"]
  outages = "2026-11-02 05:00,2026-11-02 06:00\nVirac,2026-11-02 23:30,2026-11-02 23:45"
  expect notice_for(bundles, outages)
    .ends_with("B now starts 2 Nov 23:00, gets 15m back and lasts until 3 Nov 01:15.")
}

test "a customer who lost nothing is told so" {
  expect notice_for(["Owl,night,2,500,2026-11-01 20:00,"], "2026-11-02 10:00,2026-11-02 11:00")
    == "No outage in Virac cost you bundle time, so your expiry stays the same."
}

test "an expiry in a later year has its year" {
  expect notice_for(["Taon,hours,8760,,2026-11-01 08:00,"], "2026-11-02 10:00,2026-11-02 12:00")
    == "Sorry for the outage in Virac. Taon gets 2h back and lasts until 1 Nov 2027 10:00."
}

test "each month has its own name" {
  var dates = List<Text>()
  for month in 1..=12 {
    minute = calendar.parse("2026-{month.zero_pad(2)}-09 12:00") else panic("not a time")
    dates.push(short_date(minute))
  }

  expect dates.join(",")
    == "9 Jan,9 Feb,9 Mar,9 Apr,9 May,9 Jun,9 Jul,9 Aug,9 Sep,9 Oct,9 Nov,9 Dec"
}
