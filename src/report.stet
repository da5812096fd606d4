// Puts together all that the table and the picture show.
import zone { Zone }
import ./calendar
import ./chain { Store }
import ./heartbeats { Heard }
import ./history { History }
import ./incidents { Incident }
import ./monitor
import ./order
import ./servers { Cadence }
import ./spans { Minute, Span, are_apart, covers }
import ./start { Start }
import ./timeline { length_where }
import ./uptime

// Outages began together if their starts are at most `together` minutes apart.
pub data Settings { period: Span, clocks: Zone, cadence: Cadence, together: Size }

pub data Report {
  settings: Settings,
  monitor_silent: List<Span>,
  stores: List<History>,
  incidents: List<Incident>,
  rows: List<Int>,  // Positions in `stores`, in the order that they're shown.
}

spec fn is_reported(store: History, position: Int, found: [Incident], period: Span) -> Bool {
  every minute in period.start..period.end {
    if store.is_at(minute, :cut_off) {
      any incident in found {
        incident.stores.has(position) and incident.extent.start <= minute < incident.extent.end
      }
    }
  }
}

pub fn Report.of(stores: [Store], heard: Heard, settings: Settings) -> Report {
  require heard.stores.size == stores.size
  spec span = settings.period
  spec interval = settings.cadence.interval
  spec silent = Frozen.of(monitor.silent_time(heard.any_heard, heard.pulse, interval))
  claim identical(result.settings, settings)

  // Every listed store has exactly one row.
  claim result.stores.size == stores.size
    and is_permutation(result.rows, range_list(0, stores.size))

  // Each store's history comes from its own heartbeats, hours and windows.
  claim every at, shown in result.stores {
    evidence = history.evidence_for(stores[at], heard.stores[at], silent, settings.cadence, span)
    shown.name == stores[at].name
      and shown.region == stores[at].region
      and shown.evidence == evidence
      and shown.evidence.is_consistent()
      and shown.follows(evidence, span)
      and history.are_outages_of(shown.outages, evidence, span)
  }

  // Its minutes add up to the period.
  claim every shown in result.stores {
    shown.minutes(:healthy)
        + shown.minutes(:one_server)
        + shown.minutes(:cut_off)
        + shown.minutes(:maintenance)
        + shown.minutes(:unknown)
      == span.length()
  }

  // The monitor's silences are listed whole, and they're every store's unknown time.
  claim are_apart(result.monitor_silent)
  claim every minute: Int {
    covers(result.monitor_silent, minute)
      == (span.start <= minute < span.end
        and monitor.is_monitor_silent(heard.any_heard.list, heard.pulse, interval, minute))
  }

  claim every shown in result.stores {
    every minute in span.start..span.end {
      shown.is_at(minute, :unknown) == covers(result.monitor_silent, minute)
    }
  }

  // No store is blamed while it was heard or for a silent monitor, and no long absence is hidden.
  claim every at, shown in result.stores {
    shown.is_fair_to(stores[at], heard.stores[at], silent, settings.cadence, span)
  }

  // Each minute that's cut off is in an incident that names its store, and no downtime is lost.
  claim incidents.are_incidents_of(result.incidents, result.stores, settings.together)
  claim every at, shown in result.stores { is_reported(shown, at, result.incidents, span) }
  claim result.incidents.sum(incident => incident.downtime)
    == result.stores.sum(shown => length_where(shown.timeline, uptime.is_down))

  Settings { period, cadence, .. } = settings
  monitor_silent = Frozen.of(monitor.silent_time(heard.any_heard, heard.pulse, cadence.interval))
  histories = List.filled_by(stores.size, at => {
    History.of(stores[at], heard.stores[at], monitor_silent, cadence, period)
  })

  found = incidents.find(histories, settings.together)
  Report {
    settings,
    monitor_silent: monitor_silent.within(period),
    rows: order.arrange(histories, found.map(incident => incident.stores)),
    stores: histories,
    incidents: found,
  }
}

pub fn Report.time(self, minute: Minute) -> Text { calendar.format(minute, @settings.clocks) }

pub fn Report.describe_period(self) -> Text {
  period = @settings.period
  place = @settings.clocks.name() else "UTC"
  "{@time(period.start)} until {@time(period.end)}, {place} ({period.length().with_noun("minute", "minutes")})"
}

pub fn Report.describe_start(self, began: Start) -> Text {
  if began.is_seen { @time(began.minute) } else { "by {@time(began.minute)}" }
}

// `positions` are in the list of stores.
pub fn Report.describe_stores(self, positions: [Int]) -> Text {
  positions.map(at => @stores[at].name).join(", ")
}
