// Makes one server of a line of names, in which each replaced those before it.
import ./servers { Server, Successor }
import ./spans { Minute, Span, Spans, covers, earliest, latest }

// `vouched` has the minutes that all heartbeats under this name vouch for, retired or not.
pub data Sender { name: Text, vouched: Spans }

// Whether its first heartbeat came in `minute` or before.
spec fn Sender.is_heard_by(self, minute: Int) -> Bool {
  any span in @vouched.list { span.start <= minute }
}

spec fn is_retired(line: [Sender], at: Int, minute: Int) -> Bool {
  any later in 0..line.size { later > at and line[later].is_heard_by(minute) }
}

spec fn has_newer_stopped(line: [Sender], at: Int, minute: Int) -> Bool {
  any newer in 0..line.size {
    newer > at and line[newer].is_heard_by(minute) and not covers(line[newer].vouched.list, minute)
  }
}

// `line` has the oldest name first.
pub fn server_of(line: [Sender]) -> Server {
  require line.size > 0

  // A name's heartbeats count for the server until it's retired, and then just for the store.
  claim every minute: Int {
    covers(result.vouched.list, minute) == any at in 0..line.size {
      covers(line[at].vouched.list, minute) and not is_retired(line, at, minute)
    }
  }

  claim every minute: Int {
    covers(result.retired.list, minute) == any at in 0..line.size {
      covers(line[at].vouched.list, minute) and is_retired(line, at, minute)
    }
  }

  // The first name is in service until a later one is heard, and then the last that has been.
  claim every minute: Minute {
    every at, sender in line {
      if (at == 0 or sender.is_heard_by(minute)) and not is_retired(line, at, minute) {
        result.name_at(minute) == some(sender.name)
      }
    }
  }

  // Once a replacement has been heard, only it or a newer one can make the server look alive.
  claim every minute: Int {
    every at, sender in line {
      if sender.is_heard_by(minute) and covers(result.vouched.list, minute) {
        any newer in at..line.size { covers(line[newer].vouched.list, minute) }
      }
    }
  }

  // A swap takes no minute from a server that's working, unless a newer one has stopped.
  claim every minute: Int {
    every at, sender in line {
      if covers(sender.vouched.list, minute) {
        covers(result.vouched.list, minute) or has_newer_stopped(line, at, minute)
      }
    }
  }

  var in_service = List<Span>(), retired = List<Span>(), retirement: Minute = latest
  for at, sender in reverse line {
    // `retirement` is the first heartbeat of any name so far.
    invariant every minute in earliest..latest {
      (retirement <= minute) == is_retired(line, at - 1, minute)
    }

    invariant every minute: Int {
      covers(in_service, minute) == any done in at..line.size {
        covers(line[done].vouched.list, minute) and not is_retired(line, done, minute)
      }
    }

    invariant every minute: Int {
      covers(retired, minute) == any done in at..line.size {
        covers(line[done].vouched.list, minute) and is_retired(line, done, minute)
      }
    }

    invariant every minute: Int {
      every done in at..line.size {
        if covers(line[done].vouched.list, minute) {
          covers(in_service, minute) or has_newer_stopped(line, done, minute)
        }
      }
    }

    (before, after) = split(sender.vouched.list, retirement)
    in_service.append(before)
    retired.append(after)
    if sender.vouched.list.first() is some(first) { retirement = min(retirement, first.start) }
  }

  Server {
    name: line[0].name,
    successors: successors_in(line),
    vouched: Spans.of(in_service),
    retired: Spans.of(retired),
  }
}

// Returns the minutes before `cut`, and the rest.
fn split(whole: [Span], cut: Minute) -> (List<Span>, List<Span>) {
  claim every minute: Int {
    covers(result.0, minute) == (covers(whole, minute) and minute < cut)
  }

  claim every minute: Int {
    covers(result.1, minute) == (covers(whole, minute) and minute >= cut)
  }

  var before = List<Span>(), after = List<Span>()
  for span in whole {
    if span.start < cut {
      before.push(Span { start: span.start, end: min(span.end, cut) })
    }

    if cut < span.end {
      after.push(Span { start: max(span.start, cut), end: span.end })
    }
  }

  (before, after)
}

fn successors_in(line: [Sender]) -> List<Successor> {
  require line.size > 0
  claim every minute: Minute {
    every at, sender in line {
      if (at == 0 or sender.is_heard_by(minute)) and not is_retired(line, at, minute) {
        (result.last_where(one => one.since <= minute)?.name else line[0].name) == sender.name
      }
    }
  }

  line[1..].filter_map(sender => {
    Successor { name: sender.name, since: (try sender.vouched.list.first()).start }
  })
}
