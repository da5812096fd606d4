// Adds up a timeline, and works out its availability.
import ./spans { Span, count_minutes }
import ./timeline { Evidence, Segment, State, is_timeline_of, length_where }

pub fn minutes_in(state: State, segments: [Segment]) -> Int {
  claim result == length_where(segments, segment => segment.state == state)

  segments.sum(segment => if segment.state == state { segment.span.length() } else { 0 })
}

pub proof fn states_add_up(segments: [Segment]) {
  claim minutes_in(:healthy, segments)
      + minutes_in(:one_server, segments)
      + minutes_in(:cut_off, segments)
      + minutes_in(:maintenance, segments)
      + minutes_in(:unknown, segments)
    == segments.sum(segment => segment.span.length())
}

// Only opening hours count. Maintenance and unknown time count neither for a store nor against it.
pub data Uptime { up: Size, down: Size }

pub spec fn is_up(segment: Segment) -> Bool {
  segment.is_open and segment.state is :healthy | :one_server
}

pub spec fn is_down(segment: Segment) -> Bool { segment.is_open and segment.state == :cut_off }

pub fn Uptime.of(segments: [Segment]) -> Uptime {
  claim result.up == length_where(segments, is_up)
    and result.down == length_where(segments, is_down)

  open = segments.filter(segment => segment.is_open)
  Uptime {
    up: minutes_in(:healthy, open) + minutes_in(:one_server, open),
    down: minutes_in(:cut_off, open),
  }
}

// The figures of a timeline are those that counting its evidence a minute at a time would give.
pub proof fn figures_count_minutes(segments: [Segment], evidence: Evidence, period: Span) {
  require is_timeline_of(segments, evidence, period)
  claim every state: State {
    length_where(segments, segment => segment.state == state)
      == count_minutes(period.start, period.end, minute => evidence.state_at(minute) == state)
  } by {
    timeline.lengths_count_minutes(
      segments,
      period,
      segment => segment.state == state,
      minute => evidence.state_at(minute) == state,
    )
  }

  claim length_where(segments, is_up)
    == count_minutes(period.start, period.end, minute => evidence.is_up_at(minute))
  claim length_where(segments, is_down)
    == count_minutes(period.start, period.end, minute => evidence.is_down_at(minute))

  timeline.lengths_count_minutes(segments, period, is_up, minute => evidence.is_up_at(minute))
  timeline.lengths_count_minutes(segments, period, is_down, minute => evidence.is_down_at(minute))
}

// Returns the availability in hundredths of a percent, rounded down, or none if no minute counts.
pub fn Uptime.hundredths(self) -> Int? {
  claim (result is none) == (@up + @down == 0)
  claim if result is some(share) {
    share * (@up + @down) <= 10_000 * @up < (share + 1) * (@up + @down)
  }

  // This follows from rounding down, and is a step toward `percentage`'s claims.
  claim (result == 10_000) == (@up > 0 and @down == 0)

  if @up + @down == 0 { none } else { 10_000 * @up / (@up + @down) }
}

pub fn Uptime.percentage(self) -> Text {
  claim if @down > 0 { not result.starts_with("100") }
  claim if @down == 0 {
    result == if @up > 0 { "100.00%" } else { "n/a" }
  }

  share = @hundredths() else return "n/a"
  "{share / 100}.{(share % 100).zero_pad(2)}%"
}
