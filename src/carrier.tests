// A stand-in for the carrier's systems, which know only the tables that they're given. Its times
// are text, which sorts in their order.

data Period { start: Text, end: Text }
data Credit { until: Text, mb: Text }

// A bundle is under its customer and id, and a credit under those and its start.
pub type Carrier {
  periods: Map<(Text, Text), Period> = Map(),
  credits: Map<(Text, Text, Text), Credit> = Map(),
}

pub Carrier is Equal

// No cell of these tables needs quotes.
fn cells(rows: Str) -> List<List<Text>> {
  rows.lines().map(line => line.split(',').map(cell => "{cell}"))
}

// What the carrier should hold after a run that printed these rows.
pub fn Carrier.of(expiries: Str, allowances: Str) -> Carrier {
  var carrier = Carrier {}
  for row in cells(expiries) {
    carrier.periods[(row[0], row[1])] = Period { start: row[4], end: row[5] }
  }

  for row in cells(allowances) {
    carrier.credits[(row[0], row[1], row[2])] = Credit { until: row[3], mb: row[4] }
  }

  carrier
}

// Takes in the purchases that are new, with their sold times.
pub fn Carrier.sell(edit self, expiries: Str) {
  for row in cells(expiries) {
    _ = @periods.get_or_insert((row[0], row[1]), Period { start: row[2], end: row[3] })
  }
}

pub fn Carrier.apply(edit self, changes: Str) {
  for row in cells(changes) {
    [customer, id, action, from, until, mb] = row else panic("a change has six cells")
    key = ("{customer}", "{id}", "{from}")
    match action {
      "move" => {
        expect until >= @periods[(customer, id)].end
        @periods[(customer, id)] = Period { start: from, end: until }
      }
      "cancel" => expect @credits.swap_remove(key) == Credit { until, mb }
      "resize" => expect @credits.put(key, Credit { until, mb })?.mb == mb
      "grant" => expect @credits.put(key, Credit { until, mb }) is none
      else => panic("not an action")
    }
  }
}
