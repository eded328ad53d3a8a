// Finds the towns that are in just one of the two files.
import ./names { town_key }
import ./outages { Outages }

pub data Headcount { town: Text, customers: Int }

// Each town is spelled and ordered as it first appears in its file.
pub data Unmatched {
  without_customers: List<Text>,
  without_outages: Map<Text, Headcount>,  // Each is under its `town_key`.
}

// `towns` has each customer's town.
pub fn unmatched(outages: Outages, towns: [Text]) -> Unmatched {
  // Every customer's town either has an outage row or is listed.
  claim every town in towns {
    outages.towns.has(town_key(town)) != result.without_outages.has(town_key(town))
  }

  // None is listed twice, and each has the customers that it's said to.
  claim every key, each in result.without_outages {
    town_key(each.town) == key and 0 < each.customers == towns.count(town => town_key(town) == key)
  }

  var headcounts = count_customers(towns)
  without_customers =
    outages.towns.filter_map((key, town) => if headcounts.has(key) { none } else { copy town.name })
  headcounts.retain((key, _) => not outages.towns.has(key))
  Unmatched { without_customers, without_outages: headcounts }
}

fn count_customers(towns: [Text]) -> Map<Text, Headcount> {
  claim every town in towns { result.has(town_key(town)) }
  claim every key, each in result {
    town_key(each.town) == key and 0 < each.customers == towns.count(town => town_key(town) == key)
  }

  var headcounts = Map<Text, Headcount>()
  for at, town in towns {
    invariant every each in towns[..at] { headcounts.has(town_key(each)) }
    invariant every key, each in headcounts { town_key(each.town) == key and each.customers > 0 }
    invariant every key: Text {
      (headcounts.get(key)?.customers else 0) == towns[..at].count(each => town_key(each) == key)
    }

    headcounts.get_or_insert(town_key(town), Headcount { town, customers: 0 }).customers += 1
  }

  headcounts
}
