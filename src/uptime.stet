// Adds up a timeline, and works out its availability.
import ./timeline { Segment, State }

pub fn minutes_in(state: State, segments: [Segment]) -> Int {
  segments.sum(segment => if segment.state == state { segment.span.length() } else { 0 })
}

pub proof fn states_add_up(segments: [Segment]) {
  claim minutes_in(:healthy, segments)
      + minutes_in(:one_server, segments)
      + minutes_in(:cut_off, segments)
      + minutes_in(:maintenance, segments)
      + minutes_in(:unknown, segments)
    == segments.sum(segment => segment.span.length())
}

// Only opening hours count. Maintenance and unknown time count neither for a store nor against it.
pub data Uptime { up: Size, down: Size }

pub fn Uptime.of(segments: [Segment]) -> Uptime {
  claim (result.down > 0)
    == any segment in segments { segment.is_open and segment.state == :cut_off }

  open = segments.filter(segment => segment.is_open)
  Uptime {
    up: minutes_in(:healthy, open) + minutes_in(:one_server, open),
    down: minutes_in(:cut_off, open),
  }
}

// Returns the availability in hundredths of a percent, rounded down, or none if no minute counts.
pub fn Uptime.hundredths(self) -> Int? {
  claim (result is none) == (@up + @down == 0)
  claim if result is some(share) {
    share * (@up + @down) <= 10_000 * @up < (share + 1) * (@up + @down)
  }

  claim (result == 10_000) == (@up > 0 and @down == 0)

  if @up + @down == 0 { none } else { 10_000 * @up / (@up + @down) }
}

pub fn Uptime.percentage(self) -> Text {
  claim if @down > 0 { not result.starts_with("100") }

  share = @hundredths() else return "n/a"
  "{share / 100}.{(share % 100).zero_pad(2)}%"
}
