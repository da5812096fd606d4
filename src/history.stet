// What happened to one store during the reporting period.
import ./chain { Store }
import ./silences { Cadence, Servers }
import ./spans { Minute, Span, Spans, count_minutes, covers }
import ./timeline { Evidence, Segment, State, is_timeline_of, length_where }
import ./uptime { Uptime, minutes_in }

// One silence of a whole store. Maintenance or a silent monitor in the middle doesn't split it.
pub data Outage {
  began: Minute,        // The first minute that's cut off, which may be before the period.
  is_start_seen: Bool,  // This is false if the monitor came back to find the store cut off.
  extent: Span,         // From the first minute that's cut off in the period, through the last.
  downtime: Size,       // How many of those minutes count against the store.
}

pub data History { name: Text, region: Text, timeline: List<Segment>, outages: List<Outage> }

// Whether the timeline and the figures are what the evidence says of each minute of the period.
pub spec fn History.follows(self, evidence: Evidence, period: Span) -> Bool {
  Span { start, end } = period
  is_timeline_of(@timeline, evidence, period)
    and length_where(@timeline, uptime.is_up)
      == count_minutes(start, end, minute => evidence.is_up_at(minute))
    and length_where(@timeline, uptime.is_down)
      == count_minutes(start, end, minute => evidence.is_down_at(minute))
    and every state: State {
      length_where(@timeline, segment => segment.state == state)
        == count_minutes(start, end, minute => evidence.state_at(minute) == state)
    }
}

pub fn evidence_for(
  store: Store,
  servers: Servers,
  monitor_silent: Frozen<Spans>,
  cadence: Cadence,
  period: Span,
) -> Evidence {
  claim result.monitor_silent == monitor_silent
  claim result.silences == silences.of_store(servers, monitor_silent, cadence)
  claim every minute: Int {
    covers(result.maintenance.list, minute) == covers(store.maintenance, minute)
  }

  claim result.open == store.hours.during(period, store.clocks)

  Evidence {
    monitor_silent,
    silences: silences.of_store(servers, monitor_silent, cadence),
    maintenance: Spans.of(store.maintenance),
    open: store.hours.during(period, store.clocks),
  }
}

pub fn History.of(
  store: Store,
  servers: Servers,
  monitor_silent: Frozen<Spans>,
  cadence: Cadence,
  period: Span,
) -> History {
  // The minutes in all states add up exactly to the period.
  claim result.minutes(:healthy)
      + result.minutes(:one_server)
      + result.minutes(:cut_off)
      + result.minutes(:maintenance)
      + result.minutes(:unknown)
    == period.length()
  claim every segment in result.timeline {
    every minute in segment.span.start..segment.span.end {
      // Unknown time is exactly the monitor's silence.
      (segment.state == :unknown) == covers(monitor_silent.list, minute)
    }
  }

  claim every segment in result.timeline {
    every minute in segment.span.start..segment.span.end {
      // A store that was heard isn't cut off.
      if covers(servers.a.list, minute) or covers(servers.b.list, minute) {
        segment.state != :cut_off
      }
    }
  }

  claim result.name == store.name and result.region == store.region
  claim result.follows(evidence_for(store, servers, monitor_silent, cadence, period), period)

  evidence = evidence_for(store, servers, monitor_silent, cadence, period)
  segments = evidence.timeline(period)
  proof uptime.states_add_up(segments)
  proof uptime.figures_count_minutes(segments, evidence, period)
  outages =
    evidence.silences.cut_off.list.filter_map(silence => outage_in(silence, evidence, period))
  History { name: store.name, region: store.region, timeline: segments, outages }
}

// Returns none if all of the silence is outside the period, in maintenance or unknown.
fn outage_in(silence: Span, evidence: Evidence, period: Span) -> Outage? {
  reported = evidence.timeline(try silence.clip(period))
  first = try reported.first_where(segment => segment.state == :cut_off)
  last = try reported.last_where(segment => segment.state == :cut_off)
  whole = evidence.timeline(silence)
  onset = whole.first_where(segment => segment.state == :cut_off)
    else panic("part of the silence is cut off")
  Outage {
    began: onset.span.start,
    is_start_seen: not evidence.monitor_silent.has(onset.span.start - 1),
    extent: Span { start: first.span.start, end: last.span.end },
    downtime: Uptime.of(reported).down,
  }
}

pub fn History.minutes(self, state: State) -> Int {
  claim result == length_where(@timeline, segment => segment.state == state)

  minutes_in(state, @timeline)
}

pub fn History.uptime(self) -> Uptime {
  claim result.up == length_where(@timeline, uptime.is_up)
  claim result.down == length_where(@timeline, uptime.is_down)

  Uptime.of(@timeline)
}
