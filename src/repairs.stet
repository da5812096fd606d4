// Puts together the repair list that --faults adds to a report. It only reads the report, so asking
// for it changes nothing else.
import ./chain { Store }
import ./faults { Fault }
import ./grouping
import ./heartbeats { Heard }
import ./history { History }
import ./incidents { Reach }
import ./report { Report, Settings }
import ./silences
import ./spans { Minute }

// Faults that began together in two or more stores.
pub data SharedFault {
  faults: List<Fault>,
  began: Minute,
  is_start_seen: Bool,
  stores: List<Int>,  // Positions in the list of stores, in order.
  reach: Reach,
}

// Both lists are in the order that they're printed.
pub data Repairs { faults: List<Fault>, shared: List<SharedFault> }

pub fn Repairs.of(stores: [Store], heard: Heard, report: Report) -> Repairs {
  found = find_faults(stores, heard, report.settings)
  groups = grouping.group(found, report.settings.together, fault => fault.began)
  region_sizes = incidents.count_regions(report.stores)
  Repairs {
    faults: found.sorted_by(fault => (fault.is_back(), fault.began, fault.store, fault.server[..])),
    shared: groups
      .map(group => summarize(group, report.stores, region_sizes))
      .filter(one => one.stores.size > 1),
  }
}

fn find_faults(stores: [Store], heard: Heard, settings: Settings) -> List<Fault> {
  require heard.stores.size == stores.size

  Settings { period, cadence, .. } = settings
  monitor_silent = Frozen.of(silences.of_monitor(heard.any_heard, heard.pulse, cadence.interval))
  var found = List<Fault>()
  for at, store in stores {
    evidence = history.evidence_for(store, heard.stores[at], monitor_silent, cadence, period)
    found.append(faults.of_store(at, heard.stores[at], evidence, period))
  }

  found
}

fn summarize(group: [Fault], stores: [History], region_sizes: Map<Text, Int>) -> SharedFault {
  first = group.min_by(fault => fault.began) else panic("a group has a fault")
  affected = Set.of(group.map(fault => fault.store)).keys().sorted()
  SharedFault {
    faults: group,
    began: first.began,
    is_start_seen: group.all(fault => fault.began > first.began or fault.is_start_seen),
    stores: affected,
    reach: incidents.reach_of(affected, stores, region_sizes),
  }
}

// Returns the number of the shared fault, from 1, for each minute in which one of its faults began.
// Faults that began in the same minute are always in the same group.
pub fn Repairs.shared_numbers(self) -> Map<Minute, Int> {
  var numbers = Map<Minute, Int>()
  for at, one in @shared {
    for fault in one.faults { numbers[fault.began] = at + 1 }
  }

  numbers
}
