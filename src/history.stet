// What happened to one store during the reporting period.
import ./chain { Store }
import ./servers { Cadence, Servers }
import ./silences
import ./spans { Span, Spans, count_minutes, covers }
import ./start { Start }
import ./timeline { Evidence, Segment, State, is_timeline_of, length_where }
import ./uptime { Uptime, minutes_in }
import ./windows

// One silence of a whole store. Maintenance or a silent monitor in the middle doesn't split it.
pub data Outage {
  // The first minute that's cut off, which may be before the period. It isn't seen if the monitor
  // came back to find the store cut off.
  began: Start,
  extent: Span,    // From the first minute that's cut off in the period, through the last.
  downtime: Size,  // How many of those minutes count against the store.
}

pub spec fn Outage.has(self, minute: Int) -> Bool { @extent.start <= minute < @extent.end }

// Whether each field is right, for the outage that one of the store's silences makes.
pub spec fn Outage.describes(self, silence: Span, evidence: Evidence, period: Span) -> Bool {
  (start, end) = (max(silence.start, period.start), min(silence.end, period.end))
  silence.start <= @began.minute <= @extent.start
    and evidence.is_cut_off_at(@began.minute)
    and every minute in silence.start..@began.minute { not evidence.is_cut_off_at(minute) }
    and @began.is_seen == not covers(evidence.monitor_silent.list, @began.minute - 1)
    and start <= @extent.start
    and @extent.end <= end
    and evidence.is_cut_off_at(@extent.start)
    and evidence.is_cut_off_at(@extent.end - 1)
    and every minute in start..end {
      if evidence.is_cut_off_at(minute) { @has(minute) }
    }
    and @downtime == downtime_in(silence, evidence, period)
}

spec fn downtime_in(silence: Span, evidence: Evidence, period: Span) -> Int {
  count_minutes(
    max(silence.start, period.start),
    min(silence.end, period.end),
    minute => evidence.is_down_at(minute),
  )
}

// Whether each minute that's cut off is in exactly one outage, and every outage is a real one.
pub spec fn are_outages_of(outages: [Outage], evidence: Evidence, period: Span) -> Bool {
  every minute in period.start..period.end {
    if evidence.is_cut_off_at(minute) {
      any outage in outages { outage.has(minute) }
    }
  }
    and every i in 0..outages.size {
      every j in i + 1..outages.size { outages[i].extent.end < outages[j].extent.start }
    }
    and every outage in outages {
      any silence in evidence.silences.cut_off.list { outage.describes(silence, evidence, period) }
    }
}

// The timeline and the outages come from `evidence`, and so do the faults if they're asked for.
pub data History {
  name: Text,
  region: Text,
  evidence: Evidence,
  timeline: List<Segment>,
  outages: List<Outage>,
}

pub spec fn History.is_at(self, minute: Int, state: State) -> Bool {
  any segment in @timeline {
    segment.state == state and segment.span.start <= minute < segment.span.end
  }
}

// Whether the timeline and the figures are what the evidence says of each minute of the period.
pub spec fn History.follows(self, evidence: Evidence, period: Span) -> Bool {
  Span { start, end } = period
  is_timeline_of(@timeline, evidence, period)
    and every minute in start..end {
      every state: State {
        @is_at(minute, state) == (evidence.state_at(minute) == state)
      }
    }
    and length_where(@timeline, uptime.is_up)
      == count_minutes(start, end, minute => evidence.is_up_at(minute))
    and length_where(@timeline, uptime.is_down)
      == count_minutes(start, end, minute => evidence.is_down_at(minute))
    and every state: State {
      length_where(@timeline, segment => segment.state == state)
        == count_minutes(start, end, minute => evidence.state_at(minute) == state)
    }
}

// Whether the store is never cut off while a heartbeat vouches for it, or in the ordinary wait for
// one after the monitor comes back. It always is when it's long unheard while the monitor listens,
// except in a maintenance window or less than an interval after one.
pub spec fn History.is_fair_to(
  self,
  store: Store,
  servers: Servers,
  monitor_silent: Spans,
  cadence: Cadence,
  period: Span,
) -> Bool {
  vouched = servers.all_vouched()
  every minute in period.start..period.end {
    if covers(vouched, minute)
        or silences.is_ordinary_wait(vouched, monitor_silent.list, cadence.interval, minute) {
      not @is_at(minute, :cut_off)
    }
  }
    and every stretch: Span {
      if silences.is_long_absence(stretch, vouched, monitor_silent.list, cadence) {
        every minute in max(stretch.start, period.start)..min(stretch.end, period.end) {
          @is_at(minute, :cut_off) or any window in store.maintenance {
            window.start <= minute < window.end + cadence.interval - 1
          }
        }
      }
    }
}

pub fn evidence_for(
  store: Store,
  servers: Frozen<Servers>,
  monitor_silent: Frozen<Spans>,
  cadence: Cadence,
  period: Span,
) -> Evidence {
  claim result.servers == servers and result.monitor_silent == monitor_silent
  claim result.silences == silences.of_store(servers, monitor_silent, cadence)
  claim every minute: Int {
    covers(result.maintenance.list, minute)
      == windows.is_planned(store.maintenance, servers, result.silences, cadence.interval, minute)
  }

  claim result.open == store.hours.during(period, store.clocks)

  // This is a step toward what Repairs.of requires of a report.
  claim result.is_consistent()

  // However often its line drops, a store with a dead server doesn't go on reading healthy.
  claim every minute: Int {
    unheard = result.silences.cut_off.list + monitor_silent.list
    if silences.is_long_dead(servers.a.vouched.list, unheard, cadence, minute)
        or silences.is_long_dead(servers.b.vouched.list, unheard, cadence, minute) {
      result.state_at(minute) != :healthy
    }
  }

  // The wait for the next heartbeat after planned work is no outage, and no server's fault.
  claim every window in store.maintenance {
    every minute: Int {
      if windows.is_wait_after(window, servers.all_vouched(), cadence.interval, minute) {
        not result.is_cut_off_at(minute)
      }
    }
  }

  claim every window in store.maintenance {
    every minute: Int {
      is_a_due = windows.is_wait_after(window, servers.a.vouched.list, cadence.interval, minute)
      is_b_due = windows.is_wait_after(window, servers.b.vouched.list, cadence.interval, minute)
      if result.is_on_one_server_at(minute) {
        not (is_a_due and covers(result.silences.a.list, minute))
          and not (is_b_due and covers(result.silences.b.list, minute))
      }
    }
  }

  found = silences.of_store(servers, monitor_silent, cadence)
  spec excused = found.cut_off.list + monitor_silent.list
  proof windows.wait_is_added(servers.a.vouched.list, excused, cadence)
  proof windows.wait_is_added(servers.b.vouched.list, excused, cadence)
  maintenance = windows.planned_time(store.maintenance, servers, found, cadence.interval)
  Evidence {
    servers,
    monitor_silent,
    silences: found,
    maintenance,
    open: store.hours.during(period, store.clocks),
  }
}

pub fn History.of(
  store: Store,
  servers: Frozen<Servers>,
  monitor_silent: Frozen<Spans>,
  cadence: Cadence,
  period: Span,
) -> History {
  claim result.name == store.name and result.region == store.region
  claim result.evidence == evidence_for(store, servers, monitor_silent, cadence, period)
  claim result.follows(result.evidence, period)
  claim are_outages_of(result.outages, result.evidence, period)
  claim result.is_fair_to(store, servers, monitor_silent, cadence, period)

  // The rest follow from those. They're steps toward Report.of's claims that the minutes add up,
  // and that the incidents have every cut-off minute and all of the downtime.
  claim result.minutes(:healthy)
      + result.minutes(:one_server)
      + result.minutes(:cut_off)
      + result.minutes(:maintenance)
      + result.minutes(:unknown)
    == period.length()
  claim every minute in period.start..period.end {
    if result.is_at(minute, :cut_off) {
      any outage in result.outages { outage.has(minute) }
    }
  }

  claim result.outages.sum(outage => outage.downtime)
    == length_where(result.timeline, uptime.is_down)

  evidence = evidence_for(store, servers, monitor_silent, cadence, period)
  segments = evidence.timeline(period)
  proof uptime.states_add_up(segments)
  proof uptime.figures_count_minutes(segments, evidence, period)
  outages = outages_in(evidence, period)
  History { name: store.name, region: store.region, evidence, timeline: segments, outages }
}

fn outages_in(evidence: Evidence, period: Span) -> List<Outage> {
  claim are_outages_of(result, evidence, period)
  claim result.sum(outage => outage.downtime)
    == count_minutes(period.start, period.end, minute => evidence.is_down_at(minute))

  silent = evidence.silences.cut_off.list
  proof spans.count_by_spans(
    silent,
    period.start,
    period.end,
    minute => evidence.is_down_at(minute),
  )
  var outages = List<Outage>()
  for at, silence in silent {
    invariant outages.sum(outage => outage.downtime)
      == silent[..at].sum(done => downtime_in(done, evidence, period))
    invariant every outage in outages {
      any done in silent[..at] { outage.describes(done, evidence, period) }
    }

    // The outages so far have every cut-off minute of the silences so far.
    invariant every minute in period.start..period.end {
      if evidence.is_cut_off_at(minute) and covers(silent[..at], minute) {
        any outage in outages { outage.has(minute) }
      }
    }

    if outage_in(silence, evidence, period) is some(outage) { outages.push(outage) }
  }

  outages
}

// Returns none if all of the silence is outside the period, in maintenance or unknown.
fn outage_in(silence: Span, evidence: Evidence, period: Span) -> Outage? {
  claim if result is some(outage) { outage.describes(silence, evidence, period) }
  claim if result is none {
    downtime_in(silence, evidence, period) == 0
      and every minute in max(silence.start, period.start)..min(silence.end, period.end) {
        not evidence.is_cut_off_at(minute)
      }
  }

  part = try silence.clip(period)
  extent = try extent_of(:cut_off, evidence, part)
  whole = extent_of(:cut_off, evidence, silence) else panic("part of the silence is cut off")
  reported = evidence.timeline(part)
  proof uptime.figures_count_minutes(reported, evidence, part)
  Outage {
    began: Start { minute: whole.start, is_seen: not evidence.monitor_silent.has(whole.start - 1) },
    extent,
    downtime: Uptime.of(reported).down,
  }
}

// Returns the span from the first minute of `window` that's in `state`, through the last.
pub fn extent_of(state: State, evidence: Evidence, window: Span) -> Span? {
  claim if result is some(extent) {
    window.start <= extent.start
      and extent.end <= window.end
      and evidence.state_at(extent.start) == state
      and evidence.state_at(extent.end - 1) == state
  }

  claim every minute in window.start..window.end {
    if evidence.state_at(minute) == state {
      result is some(extent) and extent.start <= minute < extent.end
    }
  }

  segments = evidence.timeline(window)
  proof timeline.in_order(segments, window)
  prove every minute in window.start..window.end {
    if evidence.state_at(minute) == state {
      any segment in segments {
        segment.state == state and segment.span.start <= minute < segment.span.end
      }
    }
  }

  first = try segments.first_where(segment => segment.state == state)
  last = try segments.last_where(segment => segment.state == state)
  Span { start: first.span.start, end: last.span.end }
}

pub fn History.minutes(self, state: State) -> Int {
  claim result == length_where(@timeline, segment => segment.state == state)

  minutes_in(state, @timeline)
}

pub fn History.uptime(self) -> Uptime {
  claim result.up == length_where(@timeline, uptime.is_up)
  claim result.down == length_where(@timeline, uptime.is_down)

  Uptime.of(@timeline)
}
