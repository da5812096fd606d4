import ./sketches { span }

expect Uptime { up: 600, down: 0 }.percentage() == "100.00%"
expect Uptime { up: 5_000_000_000, down: 1 }.percentage() == "99.99%"
expect Uptime { up: 2, down: 1 }.percentage() == "66.66%"
expect Uptime { up: 9905, down: 95 }.percentage() == "99.05%"
expect Uptime { up: 0, down: 7 }.percentage() == "0.00%"
expect Uptime { up: 0, down: 0 }.percentage() == "n/a"

test "only open minutes count, and of those neither maintenance nor unknown time" {
  var segments = List<Segment>()
  for at, state in State.all {
    segments.push(Segment { span: span(0, 1 << at), state, is_open: true })
    segments.push(Segment { span: span(0, 100), state, is_open: false })
  }

  expect Uptime.of(segments) == Uptime { up: 1 + 2, down: 4 }
  expect State.all.map(state => minutes_in(state, segments)) == [101, 102, 104, 108, 116]
}
