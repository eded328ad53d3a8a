// Reads the bundles as they were sold, and links each customer's into queues.
import csv
import ./calendar { Minute }
import ./names { CustomerId, Name, town_key }
import ./plan { Kind, Length, Megabytes, Plan }
import ./queue { Bundle, Queue }
import ./sheet { Time }

// A customer's queues run side by side.
pub data Customer { id: Text, town: Text, queues: List<Queue> }

data Row {
  customer: CustomerId,
  town: Name,
  bundle: Name,
  kind: Kind,
  length: Length,
  daily_mb: Megabytes?,
  start: Time?,
  behind: Name?,
  purchase_id: Name?,
}

Row is csv.Csv

fn Row.id(self) -> Str { @purchase_id else @bundle }

type Start = at(Minute) | behind(Text)
data Purchase { name: Text, plan: Plan, start: Start, line: Int }

// One customer's rows, by the id of the bundle.
data Account { town: Text, purchases: Map<Text, Purchase> = Map() }

// The row's bundle is in the customer's queues just once, with its name and plan and in its place.
spec fn Customer.has_row(self, row: Row) -> Bool {
  @id == row.customer
    and town_key(@town) == town_key(row.town)
    and times_queued(@queues, row.id()) == 1
    and every queue in @queues {
      every at, bundle in queue.bundles { bundle.id != row.id() or row.describes(queue, at) }
    }
}

spec fn Row.describes(self, queue: Queue, at: Int) -> Bool {
  queue.bundles.get(at) is some(bundle)
    and bundle.name == @bundle
    and bundle.plan == Plan { kind: @kind, length: @length, daily_mb: @daily_mb }
    and match queue.bundles.get(at - 1) {
      some(ahead) => @behind == ahead.id
      none => @start is some(time) and time.minute == queue.start
    }
}

// Returns the customers in the order that they first appear.
pub fn parse(text: Str) -> List<Customer> {
  // Every row comes out, under a customer who's listed once.
  claim if succeeds {
    every csv.Reader.decode<Row> returned row {
      any customer in result { customer.has_row(row) }
    }
  }

  claim if succeeds {
    every i in 0..result.size {
      every j in 0..i { result[i].id != result[j].id }
    }
  }

  // No bundle comes out that wasn't read.
  claim if succeeds {
    every customer in result {
      every bundle_id: Text {
        times_queued(customer.queues, bundle_id) == 0 or any csv.Reader.decode<Row> returned row {
          row.customer == customer.id and row.id() == bundle_id
        }
      }
    }
  }

  accounts = read_accounts(text)
  var customers = List<Customer>()
  customers.reserve(accounts.size)
  for id, account in accounts {
    invariant every customer in customers {
      not _rest.has(customer.id)
        and accounts.get(customer.id) is some(source)
        and source.became(customer)
    }

    invariant every each, _ in accounts {
      _rest.has(each) or any customer in customers { customer.id == each }
    }

    invariant every i in 0..customers.size {
      every j in 0..i { customers[i].id != customers[j].id }
    }

    customers.push(Customer { id, town: account.town, queues: account.queues() })
  }

  customers
}

// The customer's queues hold just this account's bundles.
spec fn Account.became(self, customer: Customer) -> Bool {
  customer.town == @town
    and (every queue in customer.queues { @has_queue(queue.start, queue.bundles) })
    and every bundle_id: Text {
      times_queued(customer.queues, bundle_id) == if @purchases.has(bundle_id) { 1 } else { 0 }
    }
}

// The bundle is recorded just as its row has it.
spec fn Account.has_row(self, row: Row) -> Bool {
  town_key(@town) == town_key(row.town)
    and @purchases.get(row.id()) is some(purchase)
    and purchase.name == row.bundle
    and purchase.plan == Plan { kind: row.kind, length: row.length, daily_mb: row.daily_mb }
    and match purchase.start {
      :at(minute) => row.start is some(time) and time.minute == minute
      :behind(ahead) => row.behind == ahead
    }
}

fn read_accounts(text: Str) -> Map<Text, Account> {
  claim if succeeds {
    every csv.Reader.decode<Row> returned row {
      result.get(row.customer) is some(account) and account.has_row(row)
    }
  }

  claim if succeeds {
    every id, account in result {
      every bundle_id, _ in account.purchases {
        any csv.Reader.decode<Row> returned row { row.customer == id and row.id() == bundle_id }
      }
    }
  }

  var accounts = Map<Text, Account>()
  sheet.each_row<Row>(text, optional_columns: ["purchase_id"], (row, line) => {
    accounts.get_or_insert(row.customer, Account { town: row.town }).add(row, line)
  })

  accounts
}

fn Account.add(edit self, row: Row, line: Int) {
  // A second row for a bundle never replaces the first, or merges with it.
  claim if (old @purchases).has(row.id()) { fails }

  // Most rows spell the town as the first did, and working out a key takes time.
  if row.town != @town and town_key(row.town) != town_key(@town) {
    fail sheet.invalid(line, "{row.customer} can't be in both {@town} and {row.town}")
  }

  if @purchases.has(row.id()) {
    fail sheet.invalid(line, "{row.customer} already has a bundle called {row.id()}")
  }

  start: Start = match (row.start, row.behind) {
    (some(time), none) => :at(time.minute)
    (none, some(ahead)) => :behind(ahead)
    else => fail sheet.invalid(line, "fill in exactly one of start and behind")
  }

  plan = Plan { kind: row.kind, length: row.length, daily_mb: row.daily_mb }
  @purchases[row.id()] = Purchase { name: row.bundle, plan, start, line }
}

spec fn Account.is_behind(self, id: Text, ahead: Text) -> Bool {
  @purchases.get(id) is some(purchase) and purchase.start is :behind(other) and other == ahead
}

// Each of the bundles has its row's name and plan, and its start or place in the queue.
spec fn Account.has_queue(self, start: Int, bundles: [Bundle]) -> Bool {
  every at, bundle in bundles {
    @purchases.get(bundle.id) is some(purchase)
      and purchase.name == bundle.name
      and purchase.plan == bundle.plan
      and match purchase.start {
        :at(time) => at == 0 and time == start
        :behind(ahead) => at > 0 and ahead == bundles[at - 1].id
      }
  }
}

spec fn times_queued(queues: [Queue], id: Text) -> Int {
  queues.sum(queue => queue.bundles.count(bundle => bundle.id == id))
}

// For each bundle that has another queued behind it, the id of that one.
fn Account.followers(self) -> Map<Text, Text> {
  claim if succeeds {
    every ahead, id in result { @is_behind(id, ahead) }
  }

  var followers = Map<Text, Text>()
  for id, purchase in @purchases {
    :behind(ahead) = purchase.start else continue
    if not @purchases.has(ahead) { fail sheet.invalid(purchase.line, @why_not_found(ahead)) }

    if followers.get(ahead) is some(other) {
      fail sheet.invalid(purchase.line, "{other} is already queued behind {ahead}")
    }

    followers[ahead] = id
  }

  followers
}

fn Account.why_not_found(self, ahead: Str) -> Text {
  if @purchases.any((_, purchase) => purchase.name == ahead) {
    "behind must give {ahead}'s purchase_id, and not its name"
  } else {
    "this customer has no bundle called {ahead}"
  }
}

fn Account.queues(self) -> List<Queue> {
  claim if succeeds {
    every queue in result { @has_queue(queue.start, queue.bundles) }
  }

  claim if succeeds {
    every id: Text {
      times_queued(result, id) == if @purchases.has(id) { 1 } else { 0 }
    }
  }

  followers = @followers()
  var queues = List<Queue>(), placed = Set<Text>()
  for first, purchase in @purchases {
    invariant every queue in queues { @has_queue(queue.start, queue.bundles) }
    invariant every each: Text {
      times_queued(queues, each) == if placed.has(each) { 1 } else { 0 }
    }

    invariant every each in placed {
      @purchases.has(each) and match @purchases[each].start {
        :at(_) => not _rest.has(each)
        :behind(ahead) => placed.has(ahead)
      }
    }

    :at(start) = purchase.start else continue
    spec earlier = placed
    var bundles = List<Bundle>(), id: Str = first
    loop {
      invariant @has_queue(start, bundles) and not placed.has(id)
      invariant match bundles.last() {
        some(last) => @is_behind(id, last.id) and placed.has(last.id)
        none => id == first
      }

      invariant every each: Text {
        times_queued(queues, each) + bundles.count(bundle => bundle.id == each)
          == if placed.has(each) { 1 } else { 0 }
      }

      invariant every each in placed {
        @purchases.has(each) and match @purchases[each].start {
          :at(_) => earlier.has(each) or each == first
          :behind(ahead) => placed.has(ahead)
        }
      }

      next = @purchases[id]
      bundles.push(Bundle { id, name: next.name, plan: next.plan })
      placed.add(id)
      id = followers.get(id) else break
    }

    queues.push(Queue { start, bundles })
  }

  for id, purchase in @purchases {
    if not placed.has(id) {
      fail sheet.invalid(purchase.line, "{id} never starts, since its queue is a circle")
    }
  }

  queues
}
