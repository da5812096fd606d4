part of spans

pub proof fn ends_are_outside(spans: [Span]) {
  require are_apart(spans)
  claim every span in spans {
    not covers(spans, span.start - 1) and not covers(spans, span.end)
  }
}

pub proof fn gaps_are_listed(spans: [Span], gaps: [Span]) {
  require are_apart(gaps)
  require every minute in earliest..latest { covers(gaps, minute) != covers(spans, minute) }
  claim every gap in gaps { is_gap(spans, gap) }
  claim every gap: Span {
    if is_gap(spans, gap) { gaps.has(gap) }
  }
}

pub proof fn count_splits(start: Int, middle: Int, end: Int, is_counted: fn(Int) -> Bool) {
  require start <= middle <= end
  claim count_minutes(start, end, is_counted)
    == count_minutes(start, middle, is_counted) + count_minutes(middle, end, is_counted)
}

// Minutes can be counted a span at a time, if the spans don't overlap and have all that count.
pub proof fn count_by_spans(spans: [Span], start: Int, end: Int, is_counted: fn(Int) -> Bool) {
  require are_apart(spans)
  require every minute in start..end {
    if is_counted(minute) { covers(spans, minute) }
  }

  claim count_minutes(start, end, is_counted)
    == spans.sum(span => count_minutes(max(span.start, start), min(span.end, end), is_counted))
  decreases spans.size

  last = spans.last() else return
  rest = spans[..spans.size - 1]
  cut = min(max(last.start, start), end)
  count_by_spans(rest, start, cut, is_counted)
  if start <= end {
    after = min(max(last.end, start), end)
    count_splits(cut, after, end, is_counted)
    prove count_minutes(after, end, is_counted) == 0
  }
}
