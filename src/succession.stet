// Makes one server of a line of names, in which each replaced those before it.
import ./silences { Server, Successor }
import ./spans { Minute, Span, Spans, latest }

// `vouched` has the minutes that all heartbeats under this name vouch for, retired or not.
pub data Sender { name: Text, vouched: Spans }

// `line` has the oldest name first.
pub fn server_of(line: [Sender]) -> Server {
  require line.size > 0

  var in_service = List<Span>(), retired = List<Span>(), retirement: Minute = latest
  for sender in reverse line {
    for span in sender.vouched.list {
      if span.start < retirement {
        in_service.push(Span { start: span.start, end: min(span.end, retirement) })
      }

      if retirement < span.end {
        retired.push(Span { start: max(span.start, retirement), end: span.end })
      }
    }

    if sender.vouched.list.first() is some(first) { retirement = min(retirement, first.start) }
  }

  successors = line[1..].filter_map(sender => {
    Successor { name: sender.name, since: (try sender.vouched.list.first()).start }
  })

  Server {
    name: line[0].name,
    successors,
    vouched: Spans.of(in_service),
    retired: Spans.of(retired),
  }
}
