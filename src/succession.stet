// Gives each of a store's heartbeats to its name, and makes one server of each line of names.
import ./servers { Server, Servers, Successor }
import ./spans { Minute, Span, Spans, covers, earliest, latest }

// One name of a server. `vouched` has the minutes that all heartbeats under it vouch for, retired
// or not, in the order of the log.
data Name { text: Text, vouched: List<Span> }

// All the names of one server, oldest first. Each replaced those before it.
type Line = List<Name>

// A store's servers as far as the log has been read. It has up to two lines.
pub type Roster { lines: List<Line> }

// The lines in `replaced` have their places before any of their names is heard.
pub fn Roster.new(replaced: [List<Text>]) -> Roster {
  Roster { lines: replaced.map(names => names.map(text => Name { text, vouched: [] })) }
}

// Returns false if the name would be a third server.
pub fn Roster.add_heartbeat(edit self, name: Str, vouched: Span) -> Bool {
  for edit line in @lines {
    if edit line.first_where(one => one.text == name) is some(known) {
      spans.add_to(edit known.vouched, vouched)
      return true
    }
  }

  if @lines.size == 2 { return false }
  @lines.push([Name { text: name, vouched: [vouched] }])
  true
}

pub fn Roster.servers(self) -> Servers { Servers { a: @server_at(0), b: @server_at(1) } }

// A server that the log never names was never heard.
fn Roster.server_at(self, place: Int) -> Server {
  line = @lines.get(place) else return Server { name: none, vouched: Spans.of([]) }
  server_of(line)
}

// Whether its first heartbeat came in `minute` or before.
spec fn Name.is_heard_by(self, minute: Int) -> Bool {
  any span in @vouched { span.start <= minute }
}

fn Name.first_heard(self) -> Minute? {
  claim every minute: Int {
    @is_heard_by(minute) == (result is some(first) and first <= minute)
  }

  @vouched.min_by(span => span.start)?.start
}

spec fn is_retired(line: [Name], at: Int, minute: Int) -> Bool {
  any later in 0..line.size { later > at and line[later].is_heard_by(minute) }
}

spec fn has_newer_stopped(line: [Name], at: Int, minute: Int) -> Bool {
  any newer in 0..line.size {
    newer > at and line[newer].is_heard_by(minute) and not covers(line[newer].vouched, minute)
  }
}

fn server_of(line: [Name]) -> Server {
  require line.size > 0

  // A name's heartbeats count for the server until it's retired, and then just for the store.
  claim every minute: Int {
    covers(result.vouched.list, minute) == any at in 0..line.size {
      covers(line[at].vouched, minute) and not is_retired(line, at, minute)
    }
  }

  claim every minute: Int {
    covers(result.retired.list, minute) == any at in 0..line.size {
      covers(line[at].vouched, minute) and is_retired(line, at, minute)
    }
  }

  // The first name is in service until a later one is heard, and then the last that has been.
  claim every minute: Minute {
    every at, name in line {
      if (at == 0 or name.is_heard_by(minute)) and not is_retired(line, at, minute) {
        result.name_at(minute) == some(name.text)
      }
    }
  }

  // Once a replacement has been heard, only it or a newer one can make the server look alive.
  claim every minute: Int {
    every at, name in line {
      if name.is_heard_by(minute) and covers(result.vouched.list, minute) {
        any newer in at..line.size { covers(line[newer].vouched, minute) }
      }
    }
  }

  // A swap takes no minute from a server that's working, unless a newer one has stopped.
  claim every minute: Int {
    every at, name in line {
      if covers(name.vouched, minute) {
        covers(result.vouched.list, minute) or has_newer_stopped(line, at, minute)
      }
    }
  }

  var in_service = List<Span>(), retired = List<Span>(), retirement: Minute = latest
  for at, name in reverse line {
    // `retirement` is the first heartbeat of any name so far.
    invariant every minute in earliest..latest {
      (retirement <= minute) == is_retired(line, at - 1, minute)
    }

    invariant every minute: Int {
      covers(in_service, minute) == any done in at..line.size {
        covers(line[done].vouched, minute) and not is_retired(line, done, minute)
      }
    }

    invariant every minute: Int {
      covers(retired, minute) == any done in at..line.size {
        covers(line[done].vouched, minute) and is_retired(line, done, minute)
      }
    }

    invariant every minute: Int {
      every done in at..line.size {
        if covers(line[done].vouched, minute) {
          covers(in_service, minute) or has_newer_stopped(line, done, minute)
        }
      }
    }

    (before, after) = split(Spans.of(name.vouched).list, retirement)
    in_service.append(before)
    retired.append(after)
    if name.first_heard() is some(first) { retirement = min(retirement, first) }
  }

  Server {
    name: line[0].text,
    successors: successors_in(line),
    vouched: Spans.of(in_service),
    retired: Spans.of(retired),
  }
}

// Returns the minutes before `cut`, and the rest.
fn split(whole: [Span], cut: Minute) -> (List<Span>, List<Span>) {
  claim every minute: Int {
    covers(result.0, minute) == (covers(whole, minute) and minute < cut)
  }

  claim every minute: Int {
    covers(result.1, minute) == (covers(whole, minute) and minute >= cut)
  }

  var before = List<Span>(), after = List<Span>()
  for span in whole {
    if span.start < cut {
      before.push(Span { start: span.start, end: min(span.end, cut) })
    }

    if cut < span.end {
      after.push(Span { start: max(span.start, cut), end: span.end })
    }
  }

  (before, after)
}

fn successors_in(line: [Name]) -> List<Successor> {
  require line.size > 0
  claim every minute: Minute {
    every at, name in line {
      if (at == 0 or name.is_heard_by(minute)) and not is_retired(line, at, minute) {
        (result.last_where(one => one.since <= minute)?.name else line[0].text) == name.text
      }
    }
  }

  line[1..].filter_map(name => Successor { name: name.text, since: try name.first_heard() })
}
