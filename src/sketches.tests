// Lets tests draw time as text, with a character for each minute from minute 0.
import ./history { History, Outage }
import ./servers { Server, Servers }
import ./silences { Silences }
import ./spans { Minute, Span, Spans }
import ./timeline { Evidence }

pub fn span(start: Minute, end: Minute) -> Span { Span { start, end } }

// Returns the minutes that are marked with an x, each as the start of a span of `length` minutes.
pub fn marked(sketch: Str, length: Int = 1) -> Spans {
  var marks = List<Span>()
  for minute, mark in sketch.bytes {
    if mark == 'x' { marks.push(span(minute, minute + length)) }
  }

  Spans.of(marks)
}

pub fn sketch_of(set: Spans, minutes: Int) -> Text {
  var sketch = ""
  for minute in 0..minutes {
    sketch.add(if set.has(minute) { "x" } else { "." })
  }

  sketch
}

// Returns evidence with no minutes in it, for a test to fill in.
pub fn no_evidence() -> Evidence {
  empty = Spans.of([])
  unheard = Server { name: none, vouched: empty }
  Evidence {
    servers: Frozen.of(Servers { a: unheard, b: unheard }),
    monitor_silent: Frozen.of(empty),
    silences: Silences { cut_off: empty, a: empty, b: empty },
    maintenance: empty,
    open: empty,
  }
}

// Returns a store's history with just what grouping and ordering look at.
pub fn history_in(region: Str, outages: [Outage] = []) -> History {
  History { name: "", region, evidence: no_evidence(), timeline: [], outages }
}
