// Gives each minute of a store's time exactly one state.
part proofs/timeline

import ./servers { Servers }
import ./silences { Silences }
import ./spans { Minute, Span, Spans, count_minutes, covers }

pub table State | title: Str {
  healthy       | "Healthy"
  one_server    | "One server"
  cut_off       | "Cut off"
  maintenance   | "Maintenance"
  unknown       | "Unknown"
}

table state_for(
  is_monitor_silent: Bool,
  is_cut_off: Bool,
  is_server_silent: Bool,
  is_planned: Bool,
) -> State {
  true  | _     | _     | _     => :unknown
  false | false | false | _     => :healthy
  false | _     | _     | true  => :maintenance
  false | true  | _     | false => :cut_off
  false | false | true  | false => :one_server
}

// All that's known about one store. The frozen parts are shared, and not copied.
pub data Evidence {
  servers: Frozen<Servers>,
  monitor_silent: Frozen<Spans>,
  silences: Silences,
  maintenance: Spans,
  open: Spans,
}

// Whether neither server is silent in a minute that it vouches for.
pub spec fn Evidence.is_consistent(self) -> Bool {
  @servers.a.is_unheard_in(@silences.a) and @servers.b.is_unheard_in(@silences.b)
}

pub data Segment { span: Span, state: State, is_open: Bool }

// Whether the evidence bears out what a segment says of one minute.
pub spec fn is_borne_out(segment: Segment, minute: Int, evidence: Evidence) -> Bool {
  is_unknown = covers(evidence.monitor_silent.list, minute)
  is_cut_off = covers(evidence.silences.cut_off.list, minute)
  is_silent = is_cut_off or evidence.silences.has_silent_server(minute)
  is_planned = covers(evidence.maintenance.list, minute)
  segment.is_open == covers(evidence.open.list, minute) and match segment.state {
    :unknown => is_unknown
    :healthy => not is_unknown and not is_silent
    :maintenance => not is_unknown and is_silent and is_planned
    :cut_off => not is_unknown and is_cut_off and not is_planned
    :one_server => not is_unknown and is_silent and not is_cut_off and not is_planned
  }
}

// README.md's table of states, for one minute.
pub spec fn Evidence.state_at(self, minute: Int) -> State {
  is_cut_off = covers(@silences.cut_off.list, minute)
  if covers(@monitor_silent.list, minute) { return :unknown }
  if not is_cut_off and not @silences.has_silent_server(minute) { return :healthy }
  if covers(@maintenance.list, minute) {
    :maintenance
  } else if is_cut_off {
    :cut_off
  } else {
    :one_server
  }
}

pub spec fn Evidence.is_cut_off_at(self, minute: Int) -> Bool { @state_at(minute) == :cut_off }

pub spec fn Evidence.is_on_one_server_at(self, minute: Int) -> Bool {
  @state_at(minute) == :one_server
}

pub spec fn Evidence.is_up_at(self, minute: Int) -> Bool {
  covers(@open.list, minute) and @state_at(minute) is :healthy | :one_server
}

pub spec fn Evidence.is_down_at(self, minute: Int) -> Bool {
  covers(@open.list, minute) and @is_cut_off_at(minute)
}

pub spec fn length_where(segments: [Segment], is_wanted: fn(Segment) -> Bool) -> Int {
  segments.sum(segment => if is_wanted(segment) {
    segment.span.end - segment.span.start
  } else {
    0
  })
}

// Whether the segments follow one another from the start of the period to its end.
pub spec fn tiles(segments: [Segment], period: Span) -> Bool {
  segments.size > 0
    and segments[0].span.start == period.start
    and segments[segments.size - 1].span.end == period.end
    and every i in 1..segments.size { segments[i - 1].span.end == segments[i].span.start }
}

pub spec fn is_timeline_of(segments: [Segment], evidence: Evidence, period: Span) -> Bool {
  tiles(segments, period) and every segment in segments {
    every minute in segment.span.start..segment.span.end { is_borne_out(segment, minute, evidence) }
  }
}

// Returns the segment that begins at `start`, and lasts until the evidence changes or `limit`.
pub fn Evidence.segment_at(self, start: Minute, limit: Minute) -> Segment {
  require start < limit
  claim result.span.start == start and result.span.end <= limit
  claim every minute in start..result.span.end { is_borne_out(result, minute, self) }

  monitor = @monitor_silent.run_at(start)
  store = @silences.cut_off.run_at(start)
  a = @silences.a.run_at(start)
  b = @silences.b.run_at(start)
  planned = @maintenance.run_at(start)
  open = @open.run_at(start)
  silence_changes = min(min(monitor.until, store.until), min(a.until, b.until))
  plan_changes = min(planned.until, open.until)
  Segment {
    span: Span { start, end: min(limit, min(silence_changes, plan_changes)) },
    state: state_for(
      monitor.is_inside,
      store.is_inside,
      a.is_inside or b.is_inside,
      planned.is_inside,
    ),
    is_open: open.is_inside,
  }
}

// Cuts the period into segments, in order.
pub fn Evidence.timeline(self, period: Span) -> List<Segment> {
  claim is_timeline_of(result, self, period)

  // This is a step toward the claim that a store's minutes add up to the period.
  claim result.sum(segment => segment.span.length()) == period.length()

  var segments = List<Segment>(), at = period.start
  while at < period.end {
    invariant at == if segments.last() is some(last) { last.span.end } else { period.start }
    invariant if segments.size > 0 { segments[0].span.start == period.start }
    invariant every i in 1..segments.size { segments[i - 1].span.end == segments[i].span.start }

    // Each segment so far is true of all its minutes.
    invariant every segment in segments {
      every minute in segment.span.start..segment.span.end { is_borne_out(segment, minute, self) }
    }

    // The segments so far account for every minute before `at`.
    invariant segments.sum(segment => segment.span.length()) == at - period.start

    next = @segment_at(at, period.end)
    segments.push(next)
    at = next.span.end
  }

  segments
}
