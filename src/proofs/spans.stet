part of spans

pub proof fn ends_are_outside(spans: [Span]) {
  require are_apart(spans)
  claim every span in spans {
    not covers(spans, span.start - 1) and not covers(spans, span.end)
  }
}

pub proof fn lies_in_one(spans: [Span], stretch: Span) {
  require are_apart(spans), every minute in stretch.start..stretch.end { covers(spans, minute) }
  claim any span in spans { span.start <= stretch.start and stretch.end <= span.end }

  ends_are_outside(spans)
  prove covers(spans, stretch.start)
}
