// Puts together the repair list that --faults adds to a report. It only reads the report, so asking
// for it changes nothing else.
import ./chain { Store }
import ./faults { Fault }
import ./heartbeats { Heard }
import ./history
import ./report { Report, Settings }
import ./silences

pub data Repairs { faults: List<Fault> }

pub fn Repairs.of(stores: [Store], heard: Heard, report: Report) -> Repairs {
  found = find_faults(stores, heard, report.settings)
  Repairs {
    faults: found.sorted_by(fault => (fault.is_back(), fault.began, fault.store, fault.server[..])),
  }
}

fn find_faults(stores: [Store], heard: Heard, settings: Settings) -> List<Fault> {
  require heard.stores.size == stores.size

  Settings { period, cadence, .. } = settings
  monitor_silent = Frozen.of(silences.of_monitor(heard.any_heard, heard.pulse, cadence.interval))
  var found = List<Fault>()
  for at, store in stores {
    evidence = history.evidence_for(store, heard.stores[at], monitor_silent, cadence, period)
    found.append(faults.of_store(at, heard.stores[at], evidence, period))
  }

  found
}
