// Lays a timeline out across a strip. The spans that this returns are pixel columns, not minutes.
part proofs/strip

import ./calendar { minutes_per_day }
import ./spans { Minute, Span, Spans, covers }
import ./timeline { Segment }
import ./uptime

pub const width = 1008  // A whole number of pixels for each hour of a week.
const min_mark_width = 3

spec fn column_of(minute: Int, period: Span) -> Int {
  (minute - period.start) * width / (period.end - period.start)
}

// Whether `x` is at most two columns before where a minute begins, or after where the next does.
spec fn is_near(x: Int, minute: Int, period: Span) -> Bool {
  column_of(minute, period) - 2 <= x <= column_of(minute + 1, period) + 2
}

// Returns the column in which a minute begins.
pub fn column(minute: Minute, period: Span) -> Int {
  require period.start <= minute <= period.end
  claim 0 <= result <= width and (result < width) == (minute < period.end)
  claim result == column_of(minute, period)

  (minute - period.start) * width / period.length()
}

// Returns the columns that a span touches, with more on the right if that's too few to see. At the
// end of the strip, they're added on the left.
fn mark(span: Span, period: Span) -> Span {
  require period.start <= span.start and span.end <= period.end
  claim 0 <= result.start and result.end <= width and result.length() >= min_mark_width
  claim every minute in span.start..span.end {
    result.start <= column_of(minute, period) < result.end
  }

  claim every x in result.start..result.end {
    any minute in span.start..span.end { is_near(x, minute, period) }
  }

  proof columns_are_near(span.start, span.end, period)

  start = min(column(span.start, period), width - min_mark_width)
  end = ((span.end - period.start) * width).ceil_div(period.length())
  Span { start, end: max(end, start + min_mark_width) }
}

// Whether `x` is one of at least three columns in a row that are painted.
spec fn is_in_wide_mark(x: Int, painted: [Span]) -> Bool {
  (covers(painted, x - 2) and covers(painted, x - 1) and covers(painted, x))
    or (covers(painted, x - 1) and covers(painted, x) and covers(painted, x + 1))
    or (covers(painted, x) and covers(painted, x + 1) and covers(painted, x + 2))
}

// Whether each minute of `times` is painted in its place on the strip, at least three pixels wide,
// and nothing is painted far from such a minute.
spec fn are_marks_of(painted: [Span], times: [Span], period: Span) -> Bool {
  every minute in period.start..period.end {
    if covers(times, minute) { is_in_wide_mark(column_of(minute, period), painted) }
  }
    and every x: Int {
      if covers(painted, x) {
        0 <= x < width and any minute in period.start..period.end {
          covers(times, minute) and is_near(x, minute, period)
        }
      }
    }
}

// Times that touch are joined first, so that closing time doesn't widen the end of a long mark.
// Marks that overlap are joined too, so a strip's size is bounded however often a store flaps.
pub fn marks(times: [Span], period: Span) -> Spans {
  claim are_marks_of(result.list, times, period)

  Spans.of(Spans.of(times).list.map(span => mark(span, period)))
}

fn times_when(segments: [Segment], is_wanted: fn(Segment) -> Bool) -> List<Span> {
  segments.filter(is_wanted).map(segment => segment.span)
}

// What's painted over a healthy strip, from the bottom layer to the top.
pub data Layers {
  closed: Spans,
  unknown: Spans,
  maintenance: Spans,
  one_server: Spans,
  outage: Spans,
  downtime: Spans,  // The outages in opening hours.
}

spec fn shows(
  layer: Spans,
  segments: [Segment],
  period: Span,
  is_wanted: fn(Segment) -> Bool,
) -> Bool {
  are_marks_of(layer.list, segments.filter(is_wanted).map(segment => segment.span), period)
}

pub fn Layers.of(segments: [Segment], period: Span) -> Layers {
  claim shows(result.unknown, segments, period, segment => segment.state == :unknown)
  claim shows(result.maintenance, segments, period, segment => segment.state == :maintenance)
  claim shows(result.one_server, segments, period, segment => segment.state == :one_server)
  claim shows(result.outage, segments, period, segment => segment.state == :cut_off)
  claim shows(result.downtime, segments, period, uptime.is_down)

  // Even the shortest outage is painted in its place on the strip, at least three pixels wide.
  claim every segment in segments {
    every minute in period.start..period.end {
      if segment.state == :cut_off and segment.span.start <= minute < segment.span.end {
        is_in_wide_mark(column(minute, period), result.outage.list)
      }
    }
  }

  Layers {
    closed: closed_hours(segments, period),
    unknown: marks(times_when(segments, segment => segment.state == :unknown), period),
    maintenance: marks(times_when(segments, segment => segment.state == :maintenance), period),
    one_server: marks(times_when(segments, segment => segment.state == :one_server), period),
    outage: marks(times_when(segments, segment => segment.state == :cut_off), period),
    downtime: marks(
      times_when(segments, segment => segment.state == :cut_off and segment.is_open),
      period,
    ),
  }
}

// When a day is only a few pixels wide, its nights would be noise.
pub fn shows_closed_hours(period: Span) -> Bool { width * minutes_per_day / period.length() >= 10 }

fn closed_hours(segments: [Segment], period: Span) -> Spans {
  var columns = List<Span>()
  for segment in segments {
    start = column(segment.span.start, period)
    end = column(segment.span.end, period)
    if shows_closed_hours(period) and not segment.is_open and start < end {
      columns.push(Span { start, end })
    }
  }

  Spans.of(columns)
}
