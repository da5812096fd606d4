// Lays a timeline out across a strip. The spans that this returns are pixel columns, not minutes.
import ./calendar { minutes_per_day }
import ./spans { Minute, Span, Spans, covers }
import ./timeline { Segment }

pub const width = 1008  // A whole number of pixels for each hour of a week.
pub const min_mark_width = 3

// Returns the column in which a minute begins.
pub fn column(minute: Minute, period: Span) -> Int {
  require period.start <= minute <= period.end
  claim 0 <= result <= width and (result < width) == (minute < period.end)

  (minute - period.start) * width / period.length()
}

// Returns the columns that a span touches, with more on the right if that's too few to see. At the
// end of the strip, they're added on the left.
pub fn mark(span: Span, period: Span) -> Span {
  require period.start <= span.start and span.end <= period.end
  claim 0 <= result.start and result.end <= width and result.length() >= min_mark_width
  claim result.start <= column(span.start, period) < result.end
  claim column(span.end, period) <= result.end

  start = min(column(span.start, period), width - min_mark_width)
  end = ((span.end - period.start) * width).ceil_div(period.length())
  Span { start, end: max(end, start + min_mark_width) }
}

// Marks that overlap are joined, so a strip's size is bounded however often a store flaps.
fn marks(segments: [Segment], period: Span, is_wanted: fn(Segment) -> Bool) -> Spans {
  Spans.of(segments.filter(is_wanted).map(segment => mark(segment.span, period)))
}

// What's painted over a healthy strip, from the bottom layer to the top.
pub data Layers {
  closed: Spans,
  unknown: Spans,
  maintenance: Spans,
  one_server: Spans,
  outage: Spans,
  downtime: Spans,  // The outages in opening hours.
}

pub fn Layers.of(segments: [Segment], period: Span) -> Layers {
  // Every outage is painted, at least `min_mark_width` wide.
  claim every segment in segments {
    if segment.state == :cut_off {
      every x in mark(segment.span, period).start..mark(segment.span, period).end {
        covers(result.outage.list, x)
      }
    }
  }

  Layers {
    closed: closed_hours(segments, period),
    unknown: marks(segments, period, segment => segment.state == :unknown),
    maintenance: marks(segments, period, segment => segment.state == :maintenance),
    one_server: marks(segments, period, segment => segment.state == :one_server),
    outage: marks(segments, period, segment => segment.state == :cut_off),
    downtime: marks(segments, period, segment => segment.state == :cut_off and segment.is_open),
  }
}

// When a day is only a few pixels wide, its nights would be noise.
pub fn shows_closed_hours(period: Span) -> Bool { width * minutes_per_day / period.length() >= 10 }

fn closed_hours(segments: [Segment], period: Span) -> Spans {
  var columns = List<Span>()
  for segment in segments {
    start = column(segment.span.start, period)
    end = column(segment.span.end, period)
    if shows_closed_hours(period) and not segment.is_open and start < end {
      columns.push(Span { start, end })
    }
  }

  Spans.of(columns)
}
