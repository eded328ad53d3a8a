// Compares two queues that differ only in their bundles' names and ids.
import ../downtime { Downtime }
import ../extension { Extension }
import ../promise { Promise }
import ../queue { Queue }
import ../window { Window }

// What a purchase is called never changes its times or allowances.
pub proof fn names_make_no_difference(
  one: Queue,
  other: Queue,
  night: Window,
  downtime: Downtime,
  promises: [Promise?],
) {
  require one.start == other.start and one.bundles.size == other.bundles.size == promises.size
  require every at, bundle in one.bundles { bundle.plan == other.bundles[at].plan }
  claim if one.extend(night, downtime, promises) returns first
      and other.extend(night, downtime, promises) returns second {
    first == second
  }

  if one.extend(night, downtime, promises) returns first
      and other.extend(night, downtime, promises) returns second {
    extends_the_same(one, other, night, downtime, promises, first, second, one.bundles.size)
  }
}

proof fn extends_the_same(
  one: Queue,
  other: Queue,
  night: Window,
  downtime: Downtime,
  promises: [Promise?],
  first: [Extension],
  second: [Extension],
  count: Int,
) {
  require one.start == other.start and 0 <= count <= one.bundles.size == other.bundles.size
  require promises.size == one.bundles.size
  require every at, bundle in one.bundles { bundle.plan == other.bundles[at].plan }
  require one.extend(night, downtime, promises) returns ones and ones == first
  require other.extend(night, downtime, promises) returns others and others == second
  claim every at in 0..count { first[at] == second[at] }
  decreases count

  if count > 0 {
    extends_the_same(one, other, night, downtime, promises, first, second, count - 1)
  }
}
