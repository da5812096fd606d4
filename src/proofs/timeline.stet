part of timeline

// Adding up some segments is the same as counting their minutes one by one.
pub proof fn lengths_count_minutes(
  segments: [Segment],
  period: Span,
  is_wanted: fn(Segment) -> Bool,
  is_counted: fn(Int) -> Bool,
) {
  require tiles(segments, period)
  require every segment in segments {
    every minute in segment.span.start..segment.span.end {
      is_counted(minute) == is_wanted(segment)
    }
  }

  claim length_where(segments, is_wanted) == count_minutes(period.start, period.end, is_counted)
  decreases segments.size

  last = segments[segments.size - 1]

  // The last segment's minutes are counted apart from those before it.
  spans.count_splits(period.start, last.span.start, period.end, is_counted)
  if segments.size > 1 {
    before = Span { start: period.start, end: last.span.start }
    lengths_count_minutes(segments[..segments.size - 1], before, is_wanted, is_counted)
  }
}

// Each minute of the period is in exactly one segment.
pub proof fn in_order(segments: [Segment], period: Span) {
  require tiles(segments, period)
  claim every segment in segments {
    period.start <= segment.span.start and segment.span.end <= period.end
  }

  claim every i in 0..segments.size {
    every j in i + 1..segments.size { segments[i].span.end <= segments[j].span.start }
  }

  claim every minute in period.start..period.end {
    any segment in segments { segment.span.start <= minute < segment.span.end }
  }

  decreases segments.size

  if segments.size > 1 {
    rest = segments[1..]
    later = rest[0].span.start
    in_order(rest, Span { start: later, end: period.end })
  }
}
