// Puts together all that the table and the picture show.
import zone { Zone }
import ./calendar
import ./chain { Store }
import ./heartbeats { Heard }
import ./history { History }
import ./incidents { Incident }
import ./order
import ./silences { Cadence }
import ./spans { Minute, Span }

// Outages began together if their starts are at most `together` minutes apart.
pub data Settings { period: Span, clocks: Zone, cadence: Cadence, together: Size }

pub data Report {
  settings: Settings,
  monitor_silent: List<Span>,
  stores: List<History>,
  incidents: List<Incident>,
  rows: List<Int>,  // Positions in `stores`, in the order that they're shown.
}

pub fn Report.of(stores: [Store], heard: Heard, settings: Settings) -> Report {
  require heard.stores.size == stores.size

  Settings { period, cadence, .. } = settings
  monitor_silent = Frozen.of(silences.of_monitor(heard.any_heard, cadence.interval))
  histories = List.filled_by(stores.size, at => {
    History.of(stores[at], heard.stores[at], monitor_silent, cadence, period)
  })

  found = incidents.find(histories, settings.together)
  Report {
    settings,
    monitor_silent: monitor_silent.within(period),
    rows: order.arrange(histories, found.map(incident => incident.stores)),
    stores: histories,
    incidents: found,
  }
}

pub fn Report.time(self, minute: Minute) -> Text { calendar.format(minute, @settings.clocks) }

pub fn Report.describe_period(self) -> Text {
  period = @settings.period
  place = @settings.clocks.name() else "UTC"
  "{@time(period.start)} until {@time(period.end)}, {place} ({period.length().with_noun("minute", "minutes")})"
}

pub fn Report.describe_start(self, incident: Incident) -> Text {
  if incident.is_start_seen { @time(incident.began) } else { "by {@time(incident.began)}" }
}
