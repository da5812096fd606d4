// Puts together the repair list that --faults adds to a report. It only reads the report, so asking
// for it changes nothing else.
import ./faults { Fault }
import ./grouping
import ./history { History }
import ./incidents { Reach }
import ./report { Report }
import ./spans { Minute }
import ./start { Start }

// Faults that began together in two or more stores.
pub data SharedFault {
  faults: List<Fault>,
  began: Start,
  stores: List<Int>,  // Positions in the list of stores, in order.
  reach: Reach,
}

// Both lists are in the order that they're printed.
pub data Repairs { faults: List<Fault>, shared: List<SharedFault> }

// Whether the start, the stores and the reach are exactly those of its faults.
spec fn SharedFault.is_summary(self, chain: [History]) -> Bool {
  every fault in @faults {
    @began.minute <= fault.began.minute and @stores.has(fault.store)
  }
    and any fault in @faults { @began.minute == fault.began.minute }
    and @began.is_seen
      == every fault in @faults { fault.began.minute != @began.minute or fault.began.is_seen }
    and every store in @stores {
      any fault in @faults { fault.store == store }
    }
    and @stores.all_distinct(store => store)
    and @reach.fits(@stores, chain)
}

spec fn hits_several_stores(group: [Fault]) -> Bool {
  any fault in group { fault.store != group[0].store }
}

pub fn Repairs.of(report: Report) -> Repairs {
  proved require every shown in report.stores { shown.evidence.is_consistent() }

  // The list has each store's faults and no others, from the evidence that its row comes from.
  claim any by_store: List<List<Fault>> {
    by_store.size == report.stores.size
      and is_permutation(result.faults, by_store.flat_map(own => own))
      and every at, own in by_store {
        faults.are_faults_of(own, at, report.stores[at].evidence, report.settings.period)
      }
  }

  // Those that aren't back come first, and each part is in the order that they began.
  claim every i in 0..result.faults.size {
    every j in i + 1..result.faults.size {
      (earlier, later) = (result.faults[i], result.faults[j])
      if earlier.is_back() == later.is_back() {
        earlier.began.minute <= later.began.minute
      } else {
        later.is_back()
      }
    }
  }

  // The shared faults are the groups that hit two or more stores.
  claim any groups: List<List<Fault>> {
    grouping.is_grouping(
      groups,
      result.faults,
      report.settings.together,
      fault => fault.began.minute,
    ) and result.shared.map(one => one.faults) == groups.filter(group => hits_several_stores(group))
  }

  claim every one in result.shared { one.is_summary(report.stores) }

  by_store = List.filled_by(report.stores.size, at => {
    faults.of_store(at, report.stores[at].evidence, report.settings.period)
  })

  listed = by_store
    .flat_map(own => own)
    .sorted_by(fault => (fault.is_back(), fault.began.minute, fault.store, fault.server[..]))
  groups = grouping.group(listed, report.settings.together, fault => fault.began.minute)
  region_sizes = incidents.count_regions(report.stores)
  shared = groups
    .filter(group => group.any(fault => fault.store != group[0].store))
    .map(group => summarize(group, report.stores, region_sizes))
  Repairs { faults: listed, shared }
}

fn summarize(group: [Fault], stores: [History], region_sizes: Map<Text, Int>) -> SharedFault {
  claim result.faults == group
  claim if incidents.are_region_sizes(region_sizes, stores) { result.is_summary(stores) }

  affected = Set.of(group.map(fault => fault.store)).keys().sorted()
  SharedFault {
    faults: group,
    began: Start.of_group(group.map(fault => fault.began)),
    stores: affected,
    reach: incidents.reach_of(affected, stores, region_sizes),
  }
}

// Returns the number of the shared fault, from 1, for each minute in which one of its faults began.
// Faults that began in the same minute are always in the same group.
pub fn Repairs.shared_numbers(self) -> Map<Minute, Int> {
  var numbers = Map<Minute, Int>()
  for at, one in @shared {
    for fault in one.faults { numbers[fault.began.minute] = at + 1 }
  }

  numbers
}
