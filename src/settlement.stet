// Extends all of a customer's bundles by the outages in their town.
import ./customers { Customer }
import ./extension { Extension }
import ./outages { Outages }
import ./queue { Bundle }
import ./sheet { Invalid }
import ./window { Window }

pub data Outcome { bundle: Bundle, extension: Extension }
pub data Settlement { customer: Text, town: Text, outcomes: List<Outcome> }

pub fn settle(customer: Customer, outages: Outages, night: Window) -> Settlement {
  downtime = outages.in_town(customer.town)
  var outcomes = List<Outcome>()
  for queue in customer.queues {
    extensions = queue.extend(night, downtime) catch e {
      fail Invalid { message: "{customer.id}'s bundle {e.bundle} would end after the year 9999" }
    }

    for at, extension in extensions {
      outcomes.push(Outcome { bundle: queue.bundles[at], extension })
    }
  }

  Settlement { customer: customer.id, town: customer.town, outcomes }
}
