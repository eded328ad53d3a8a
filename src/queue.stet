// Bundles that run one after another.
import ./calendar { Minute }
import ./downtime { Downtime }
import ./extension { Extension }
import ./plan { Plan }
import ./promise { Promise, extend_as_promised, is_due, stays_earned }
import ./service { usable_minutes }
import ./window { Window }

// A customer's bundles may share a name, but not an id.
pub data Bundle { id: Text, name: Text, plan: Plan }

// The first bundle starts at `start`, and each of the rest when the one ahead of it ends.
pub data Queue { start: Minute, bundles: List<Bundle> }

// The bundle with this id would end after the year 9999.
pub data PastCalendar { bundle: Text }

// Takes what was promised of each bundle, and returns an extension for each, in order.
pub fn Queue.extend(
  self,
  night: Window,
  downtime: Downtime,
  promises: [Promise?],
) -> List<Extension> {
  require promises.size == @bundles.size
  claim if succeeds { result.size == @bundles.size }

  // It only refuses a bundle that would end in the year 10000 or later.
  claim if fails {
    last extend_as_promised returned late and late.extended.end >= 2_932_897 * 1440
  }

  // Each bundle is extended by its own plan and promise, so all that `extend_as_promised` claims
  // holds of it.
  claim if succeeds {
    every i, each in result {
      each.sold.start <= each.extended.start
        and each == extend_as_promised(
          @bundles[i].plan,
          night,
          downtime,
          each.sold.start,
          each.extended.start,
          promises[i],
        )
    }
  }

  // Lemmas can't suppose that those calls return, so the main facts are repeated for them.
  claim if succeeds {
    every i, each in result {
      plan = @bundles[i].plan
      each.sold == plan.period(night, each.sold.start)
        and is_due(each, promises[i], plan, plan.window(night), downtime.spans)
        and each.has_its_allowances(plan, plan.window(night), downtime.spans)
    }
  }

  claim if succeeds {
    every i, each in result {
      @bundles[i].plan.kind != :night or stays_earned(each, promises[i], night)
    }
  }

  // A daytime outage may delay a night bundle, but never gives it another usable minute, or more
  // allowances than the nights that it lost, rounded up. Only a promise can.
  claim if succeeds {
    every i, each in result {
      is_kept =
        promises[i] is some(told) and told.is_kept_by(each, @bundles[i].plan, night, downtime.spans)
      if @bundles[i].plan.kind == :night and not is_kept {
        usable_minutes(night, downtime.spans, each.extended.start, each.extended.end)
            == @bundles[i].plan.length * night.length
          and each.allowances.size <= each.lost_minutes.ceil_div(night.length)
      }
    }
  }

  // There's no gap or overlap, either as sold or as extended.
  claim if succeeds and result.size > 0 {
    result[0].sold.start == @start == result[0].extended.start
  }

  claim if succeeds {
    every i in 1..result.size {
      result[i].sold.start == result[i - 1].sold.end
        and result[i].extended.start == result[i - 1].extended.end
    }
  }

  var extensions = List<Extension>()
  var sold_start: Int = @start, start: Int = @start
  for at, bundle in @bundles {
    invariant match extensions.last() {
      some(last) => sold_start == last.sold.end and start == last.extended.end
      none => sold_start == @start and start == @start
    }

    next = extend_as_promised(bundle.plan, night, downtime, sold_start, start, promises[at])
    sold_start = next.sold.end
    start = Minute.of(next.extended.end) else fail PastCalendar { bundle: bundle.id }
    extensions.push(next)
  }

  extensions
}
