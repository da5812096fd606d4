// Lets tests draw time as text, with a character for each minute from minute 0.
import ./spans { Minute, Span, Spans }

pub fn span(start: Minute, end: Minute) -> Span { Span { start, end } }

// Returns the minutes that are marked with an x, each as the start of a span of `length` minutes.
pub fn marked(sketch: Str, length: Int = 1) -> Spans {
  var marks = List<Span>()
  for minute, mark in sketch.bytes {
    if mark == 'x' { marks.push(span(minute, minute + length)) }
  }

  Spans.of(marks)
}

pub fn sketch_of(set: Spans, minutes: Int) -> Text {
  var sketch = ""
  for minute in 0..minutes {
    sketch.add(if set.has(minute) { "x" } else { "." })
  }

  sketch
}
