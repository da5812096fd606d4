// What happened to one store during the reporting period.
import ./chain { Store }
import ./silences { Cadence, Servers }
import ./spans { Span, Spans, covers }
import ./timeline { Evidence, Segment, State }
import ./uptime { Uptime, minutes_in }

pub data History { name: Text, region: Text, timeline: List<Segment> }

pub fn History.of(
  store: Store,
  servers: Servers,
  monitor_silent: Frozen<Spans>,
  cadence: Cadence,
  period: Span,
) -> History {
  // The minutes in all states add up exactly to the period.
  claim result.minutes(:healthy)
      + result.minutes(:one_server)
      + result.minutes(:cut_off)
      + result.minutes(:maintenance)
      + result.minutes(:unknown)
    == period.length()
  claim every segment in result.timeline {
    every minute in segment.span.start..segment.span.end {
      // Unknown time is exactly the monitor's silence.
      (segment.state == :unknown) == covers(monitor_silent.list, minute)
    }
  }

  claim every segment in result.timeline {
    every minute in segment.span.start..segment.span.end {
      // A store that was heard isn't cut off.
      if covers(servers.a.list, minute) or covers(servers.b.list, minute) {
        segment.state != :cut_off
      }
    }
  }

  evidence = Evidence {
    monitor_silent,
    silences: silences.of_store(servers, monitor_silent, cadence),
    maintenance: Spans.of(store.maintenance),
    open: store.hours.during(period, store.clocks),
  }

  segments = evidence.timeline(period)
  proof uptime.states_add_up(segments)
  History { name: store.name, region: store.region, timeline: segments }
}

pub fn History.minutes(self, state: State) -> Int { minutes_in(state, @timeline) }

pub fn History.uptime(self) -> Uptime { Uptime.of(@timeline) }
