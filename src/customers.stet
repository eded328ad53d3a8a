// Reads the bundles as they were sold, and links each customer's into queues.
import csv
import unicode
import ./calendar { Minute }
import ./plan { Kind, Length, Megabytes, Plan }
import ./queue { Bundle, Queue }
import ./sheet { Name, Time }

// A customer's queues run side by side.
pub data Customer { id: Text, town: Text, queues: List<Queue> }

data Row {
  customer: Name,
  town: Name,
  bundle: Name,
  kind: Kind,
  length: Length,
  daily_mb: Megabytes?,
  start: Time?,
  behind: Name?,
}

Row is csv.Csv

type Start = at(Minute) | behind(Text)
data Purchase { plan: Plan, start: Start, line: Int }

// One customer's rows, by the name of the bundle.
data Account { town: Text, purchases: Map<Text, Purchase> = Map() }

// Returns the customers in the order that they first appear.
pub fn parse(text: Str) -> List<Customer> {
  var accounts = Map<Text, Account>()
  sheet.each_row<Row>(text, (row, line) => {
    accounts.get_or_insert(row.customer, Account { town: row.town }).add(row, line)
  })

  accounts.map((id, account) => Customer { id, town: account.town, queues: account.queues() })
}

fn Account.add(edit self, row: Row, line: Int) {
  if unicode.name_key(row.town) != unicode.name_key(@town) {
    fail sheet.invalid(line, "{row.customer} can't be in both {@town} and {row.town}")
  }

  if @purchases.has(row.bundle) {
    fail sheet.invalid(line, "{row.customer} already has a bundle called {row.bundle}")
  }

  start: Start = match (row.start, row.behind) {
    (some(time), none) => :at(time.minute)
    (none, some(ahead)) => :behind(ahead)
    else => fail sheet.invalid(line, "fill in exactly one of start and behind")
  }

  plan = Plan { kind: row.kind, length: row.length, daily_mb: row.daily_mb }
  @purchases[row.bundle] = Purchase { plan, start, line }
}

// For each bundle that has another queued behind it, the name of that one.
fn Account.followers(self) -> Map<Text, Text> {
  var followers = Map<Text, Text>()
  for name, purchase in @purchases {
    :behind(ahead) = purchase.start else continue
    if not @purchases.has(ahead) {
      fail sheet.invalid(purchase.line, "this customer has no bundle called {ahead}")
    }

    if followers.get(ahead) is some(other) {
      fail sheet.invalid(purchase.line, "{other} is already queued behind {ahead}")
    }

    followers[ahead] = name
  }

  followers
}

fn Account.queues(self) -> List<Queue> {
  followers = @followers()
  var queues = List<Queue>(), placed = Set<Text>()
  for first, purchase in @purchases {
    :at(start) = purchase.start else continue
    var bundles = List<Bundle>(), name: Str = first
    loop {
      bundles.push(Bundle { name, plan: @purchases[name].plan })
      placed.add(name)
      name = followers.get(name) else break
    }

    queues.push(Queue { start, bundles })
  }

  for name, purchase in @purchases {
    if not placed.has(name) {
      fail sheet.invalid(purchase.line, "{name} never starts, since its queue is a circle")
    }
  }

  queues
}
