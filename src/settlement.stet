// Extends all of a customer's bundles by the outages in their town.
import ./customers { Customer }
import ./downtime { Span }
import ./extension { Extension }
import ./last_expiries { LastExpiries }
import ./outages { Outages }
import ./promise { Promise, is_due }
import ./queue { Bundle, Queue }
import ./sheet { Invalid, purchase }
import ./window { Window }

pub data Outcome { bundle: Bundle, extension: Extension }
pub data Settlement { customer: Text, town: Text, is_still_down: Bool, outcomes: List<Outcome> }

pub spec fn Outcome.is_due(self, promise: Promise?, night: Window, outages: [Span]) -> Bool {
  is_due(@extension, promise, @bundle.plan, @bundle.plan.window(night), outages)
}

pub fn settle(
  customer: Customer,
  outages: Outages,
  night: Window,
  expiries: LastExpiries,
) -> Settlement {
  claim if fails { Queue.extend failed _ }
  claim if succeeds {
    result.customer == customer.id
      and result.town == customer.town
      and result.is_still_down == outages.in_town(customer.town).is_still_down
  }

  // Each bundle of each queue comes out once, in order.
  claim if succeeds {
    result.outcomes.map(outcome => outcome.bundle)
      == customer.queues.flat_map(queue => queue.bundles)
  }

  // It comes with the extension that its queue gives it, by the outages in the customer's town.
  claim if succeeds {
    result.outcomes.map(outcome => outcome.extension) == customer.queues.flat_map(
      queue => queue.extend(
        night,
        outages.in_town(customer.town).downtime,
        expiries.promises(customer.id, queue),
      )
    )
  }

  // So nobody is left short of what they were sold, or of what they were last told.
  claim if succeeds {
    every outcome in result.outcomes {
      outcome.is_due(
        expiries.promise(customer.id, outcome.bundle.id),
        night,
        outages.in_town(customer.town).downtime.spans,
      )
    }
  }

  town = outages.in_town(customer.town)
  var outcomes = List<Outcome>()
  for done, queue in customer.queues {
    // The outcomes so far are those of the queues that are done.
    invariant outcomes.map(outcome => outcome.bundle)
      == customer.queues[..done].flat_map(each => each.bundles)
    invariant outcomes.map(outcome => outcome.extension) == customer.queues[..done].flat_map(
      each => each.extend(
        night,
        outages.in_town(customer.town).downtime,
        expiries.promises(customer.id, each),
      )
    )

    extensions = queue.extend(night, town.downtime, expiries.promises(customer.id, queue)) catch e {
      fail Invalid { message: "{purchase(customer.id, e.bundle)} would end after the year 9999" }
    }

    spec earlier = outcomes
    for at, extension in extensions {
      invariant outcomes.map(outcome => outcome.bundle)
        == earlier.map(outcome => outcome.bundle) + queue.bundles[..at]
      invariant outcomes.map(outcome => outcome.extension)
        == earlier.map(outcome => outcome.extension) + extensions[..at]

      outcomes.push(Outcome { bundle: queue.bundles[at], extension })
    }
  }

  Settlement {
    customer: customer.id,
    town: customer.town,
    is_still_down: town.is_still_down,
    outcomes,
  }
}
