import ./samples { at, bundles_header, header_with_ids, line_break_refusal }

fn refusal(rows: [Str], columns: Str = bundles_header) -> Text {
  _ = parse(columns + rows.join("\n")) catch e { return e.message }
  "accepted"
}

test "bundles are linked into queues, whatever the order of the rows" {
  customers = parse(
    bundles_header + """
      0917,Virac,Third,night,3,,,Second
      0918,Naga,First,hours,5,,2026-11-02 09:00,
      0917,virac,First,hours,24,1024,2026-11-01 08:00,
      0917,Virac,Apart,hours,1,,2026-11-01 09:00,
      0917,Virac,Second,midnight,2,500,,First
      """
  )
  expect customers.map(customer => "{customer.id} {customer.town}") == ["0917 Virac", "0918 Naga"]
  expect customers[0].queues.map(queue => queue.start) == [at("01 08:00"), at("01 09:00")]
  expect customers[0].queues[0].bundles == [
    Bundle { id: "First", name: "First", plan: Plan { kind: :hours, length: 24, daily_mb: 1024 } },
    Bundle {
      id: "Second",
      name: "Second",
      plan: Plan { kind: :midnight, length: 2, daily_mb: 500 },
    },
    Bundle { id: "Third", name: "Third", plan: Plan { kind: :night, length: 3 } },
  ]
}

const first = "0917,Virac,A,hours,1,,2026-11-01 08:00,"

test "a queue that doesn't make one line is refused" {
  expect refusal([first, "0918,Virac,B,hours,1,,,A"])
    == "this customer has no bundle called A, on line 3"
  expect refusal([first, "0917,Virac,B,hours,1,,,A", "0917,Virac,C,hours,1,,,A"])
    == "B is already queued behind A, on line 4"
  expect refusal([first, "0917,Virac,B,hours,1,,,C", "0917,Virac,C,hours,1,,,B"])
    == "B never starts, since its queue is a circle, on line 3"
  expect refusal(["0917,Virac,B,hours,1,,,B"])
    == "B never starts, since its queue is a circle, on line 2"
}

test "rows that contradict each other are refused" {
  expect refusal([first, first]) == "0917 already has a bundle called A, on line 3"
  expect refusal([first, "0917,Naga,B,hours,1,,,A"])
    == "0917 can't be in both Virac and Naga, on line 3"
}

test "a bundle has a start or a place in a queue" {
  row = each("0917,Virac,B,hours,1,,,", "0917,Virac,B,hours,1,,2026-11-01 08:00,A")
  expect refusal([first, row]) == "fill in exactly one of start and behind, on line 3"
}

test "a plan that makes no sense is refused" {
  expect refusal(["0917,Virac,B,hours,0,,,A"]) == "length: must be from 1 to 87658200, on line 2"
  expect refusal(["0917,Virac,B,hours,1,0,,A"])
    == "daily_mb: must be more than 0, or blank for no daily allowance, on line 2"
  expect refusal(["0917,Virac,B,weekly,1,,,A"]).starts_with("kind: ")
}

test "a name that's blank or would upset a terminal is refused" {
  name = each("", "\u{a0}", "\u{200b}", "\u{1b}[2J", "\"two\u{b}lines\"")
  problem = "can't be blank or hold control characters, on line 2"
  expect refusal(["{name},Virac,A,hours,1,,2026-11-01 08:00,"]) == "customer: {problem}"
  expect refusal(["0917,{name},A,hours,1,,2026-11-01 08:00,"]) == "town: {problem}"
  expect refusal(["0917,Virac,{name},hours,1,,2026-11-01 08:00,"]) == "bundle: {problem}"
}

test "a name or a remark of two lines is refused" {
  row = each(
    "X,Virac,A,hours,1,,2026-11-01 08:00,,",
    "0917,X,A,hours,1,,2026-11-01 08:00,,",
    "0917,Virac,X,hours,1,,2026-11-01 08:00,,",
    "0917,Virac,A,hours,1,,2026-11-01 08:00,,X",
  )
  rows = ["{first},", row.replace("X", "\"called twice\nno answer\"")]
  expect refusal(rows, bundles_header.replace("behind", "behind,remark"))
    == "{line_break_refusal}, on line 3"
}

test "a no-break space doesn't make a second customer" {
  expect refusal([first, "0917\u{a0},Virac,B,hours,1,,2026-11-05 08:00,"])
    == "customer: can't hold invisible characters or unusual spaces, on line 3"
}

fn bought(name: Str, id: Str) -> Text { "0917,Virac,{name},hours,1,,2026-11-01 08:00,,{id}" }

test "a customer's id can't repeat, even if it's a name that stands for a blank one" {
  expect refusal([bought("Surf1", "T1"), bought("Chat1", " T1\t")], header_with_ids)
    == "0917 already has a bundle called T1, on line 3"
  repeated = "0917 already has a bundle called Surf1, on line 3"
  expect refusal([bought("Surf1", ""), bought("Chat1", "Surf1")], header_with_ids) == repeated
  expect refusal([bought("Chat1", "Surf1"), bought("Surf1", " ")], header_with_ids) == repeated
}

test "ids are checked and matched as names are" {
  expect refusal([bought("Surf1", "T1"), bought("Surf1", "t1")], header_with_ids) == "accepted"
  expect refusal([bought("Surf1", each("\u{a0}", "\u{200b}", "\u{1b}[2J"))], header_with_ids)
    == "purchase_id: can't be blank or hold control characters, on line 2"
}

test "behind gives an id, and never a name" {
  queued = "0917,Virac,Chat1,hours,24,,,Surf1,T2"
  expect refusal([bought("Surf1", "T1"), queued], header_with_ids)
    == "behind must give Surf1's purchase_id, and not its name, on line 3"

  customers = parse("{header_with_ids}{bought("Surf1", "T1")}\n{bought("Owl1", "Surf1")}\n{queued}")
  expect customers[0].queues.map(queue => queue.bundles.map(bundle => bundle.name).join(" "))
    == ["Surf1", "Owl1 Chat1"]
}
