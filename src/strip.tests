import ./sketches { span }

const year = Span { start: 0, end: 365 * minutes_per_day }

test "one minute of a year is three pixels wide, even at either end" {
  expect mark(span(0, 1), year) == span(0, 3)
  expect mark(span(year.end / 2, year.end / 2 + 1), year) == span(504, 507)
  expect mark(span(year.end - 1, year.end), year) == span(1005, 1008)
}

expect mark(span(15, 95), span(0, 10_080)) == span(1, 10)

test "each state has its own layer" {
  segments = [
    Segment { span: span(0, 100), state: :healthy, is_open: false },
    Segment { span: span(100, 200), state: :cut_off, is_open: false },
    Segment { span: span(200, 300), state: :cut_off, is_open: true },
    Segment { span: span(300, 400), state: :one_server, is_open: true },
    Segment { span: span(400, 500), state: :maintenance, is_open: true },
    Segment { span: span(500, 1008), state: :unknown, is_open: true },
  ]

  expect Layers.of(segments, span(0, 1008)) == Layers {
    closed: Spans.of([span(0, 200)]),
    unknown: Spans.of([span(500, 1008)]),
    maintenance: Spans.of([span(400, 500)]),
    one_server: Spans.of([span(300, 400)]),
    outage: Spans.of([span(100, 300)]),
    downtime: Spans.of([span(200, 300)]),
  }
}

test "closed hours aren't shaded across a year" {
  expect Layers.of([Segment { span: year, state: :healthy, is_open: false }], year).closed.list
    == []
}

test "a mark isn't widened where it runs just past closing time" {
  expect marks([span(0, 100), span(100, 101)], span(0, 1008)).list == [span(0, 101)]
}
