import ./monitor { Pulse }
import ./servers { Server }
import ./sketches { marked, sketch_of, span }

fn pair(a: Spans, b: Spans) -> Servers {
  Servers { a: Server { name: "a", vouched: a }, b: Server { name: "b", vouched: b } }
}

// Returns when the store was cut off, and when either server was silent.
fn store(a: Str, b: Str, monitor_silent: Str = "", interval: Positive = 1) -> (Text, Text) {
  servers = pair(marked(a, interval), marked(b, interval))
  outside_log = Spans.of([span(earliest, 0), span(a.size, latest)])
  found =
    of_store(servers, marked(monitor_silent).union(outside_log), Cadence { interval, misses: 3 })
  (sketch_of(found.cut_off, a.size), sketch_of(found.a.union(found.b), a.size))
}

test "two lost heartbeats are forgiven, and three are a silence" {
  expect store("xx..xx...xx", "xx..xxxxxxx") == ("...........", "......xxx..")
  expect store("xx...xx", "xx...xx") == ("..xxx..", ".......")
}

test "a silence begins when the first missed heartbeat was due" {
  expect store("x.x......x.x", "x.x.x.x.x.x.", interval: 2) == ("............", "....xxxxx...")
}

test "servers that fail one after the other don't cut the store off" {
  expect store("xx....xxxxxx", "xxxxx.....xx") == ("............", "..xxxxxxxx..")
}

test "a server that comes back late is silent, though the store isn't cut off any more" {
  expect store("xx...xxxxxxx", "xx........xx") == ("..xxx.......", "..xxxxxxxx..")
}

test "a store that's silent on both sides of the monitor's silence has one outage" {
  expect store("xx.........xx", "xx.........xx", ".....xxx.....").0 == "..xxxxxxxxx.."
}

test "a store that fails while the monitor is silent isn't blamed for the minute before" {
  expect store("xxx........xx", "xxx........xx", "....xx.......").0 == "....xxxxxxx.."
}

test "a store that's heard within an interval of the monitor's return isn't blamed for the wait" {
  expect store("xx........xx", "xx........xx", ".......xx...").0 == "..xxxxxx...."
  expect store("xx.........x", "xx.........x", ".......xx...").0 == "..xxxxxxxxx."
}

test "a store that's already cut off stays so in the minute before the monitor's silence" {
  expect store("xx......xxxx", "xx......xxxx", ".......x....").0 == "..xxxxx....."
}

test "a server that's heard within an interval of its store's return isn't blamed for the wait" {
  expect store("xxxxxx...xxx", "xx........xx") == ("......xxx...", "..xxxxxx....")
}

test "a server that's overdue for five minutes in all is silent, with the usual start and end" {
  expect store("xxx...xx...xx...xxx", "xx...............xx")
    == ("...xxx..xxx..xxx...", "...xxxxxxxxxxxx....")
}

test "a server that was never heard is silent, however short the log" {
  expect store("xxx", "...") == ("...", "xxx")
  expect store("...", "...").0 == "xxx"
}

type Interval = Int where 1 <= it <= 6
type Second = Int where 0 <= it <= 3600

// Listens for two hours to a store whose servers send on the dot, except while it's down. Other
// stores fill every minute in which the monitor listens at all, and so may its own heartbeats.
fn listen(
  cadence: Cadence,
  phases: (Second, Second),
  has_pulse: Bool,
  is_monitor_down: fn(Int) -> Bool,
  is_store_down: fn(Int) -> Bool,
) -> (Spans, Silences) {
  var heard = List<Span>(), a = List<Span>(), b = List<Span>()
  for second in 0..7200 by 5 {
    if is_monitor_down(second) { continue }
    minute = second / 60
    heard.push(span(minute, minute + 1))
    if is_store_down(second) { continue }
    if (second + phases.0 * 5) % (cadence.interval * 60) == 0 { a.push(cadence.vouched_by(minute)) }
    if (second + phases.1 * 5) % (cadence.interval * 60) == 0 { b.push(cadence.vouched_by(minute)) }
  }

  pulse = if has_pulse { Pulse.of(Set.of(heard.map(one => 60 * one.start))) } else { none }
  monitor_silent = monitor.silent_time(Spans.of(heard), pulse, cadence.interval)
  (monitor_silent, of_store(pair(Spans.of(a), Spans.of(b)), monitor_silent, cadence))
}

// Expects no blame for servers that keep sending. A failure is its start and four times its length.
fn expect_no_blame(
  interval: Interval,
  phases: (Second, Second),
  has_pulse: Bool,
  failures: [(Second, Second)],
) {
  (_, found) = listen(
    Cadence { interval, misses: 3 },
    phases,
    has_pulse,
    second => failures.any(((start, length)) => start <= second < start + length / 4),
    _ => false,
  )
  expect found.cut_off.list.is_empty() and found.a.list.is_empty() and found.b.list.is_empty()
}

// The monitor fails at any second, for any time. A failure that takes no whole interval leaves the
// same log as a lost heartbeat, and three of those could be a real outage. So only one is drawn.
test "a failing monitor never makes a working server look silent" (
  interval: Interval,
  phases: (Second, Second),
  has_pulse: Bool,
  failures: [(Second, Second)],
) {
  needed = if has_pulse { 1 } else { interval }
  var traceless = 0, kept = List<(Second, Second)>()
  for (start, length) in failures {
    leaves_trace = (start + length / 4) / 60 - start.ceil_div(60) >= needed
    if not leaves_trace { traceless += 1 }
    if leaves_trace or traceless == 1 { kept.push((start, length)) }
  }

  expect_no_blame(interval, phases, has_pulse, kept)
}

test "three crashes that each hide a heartbeat aren't an outage" {
  expect_no_blame(3, (0, 0), has_pulse: true, failures: [(1, 720), (200, 644), (441, 400)])
}

// This goes by what really happened, and not by the rules. Heartbeats place an outage only to
// within an interval, and a failure of the monitor can only be seen if it takes a whole one.
test "however the monitor fails, a store is only blamed within an interval of a real outage" (
  interval: Interval,
  misses: Interval,
  phases: (Second, Second),
  has_pulse: Bool,
  outage: (Second, Second),
  failures: [(Second, Second)],
) {
  (down, up) = (outage.0, outage.0 + outage.1 / 2)
  noticeable = if has_pulse { 2 * 60 } else { (interval + 1) * 60 }
  (monitor_silent, found) = listen(
    Cadence { interval, misses },
    phases,
    has_pulse,
    second => failures.any(((start, length)) => start <= second < start + noticeable + length / 2),
    second => down <= second < up,
  )
  for minute in 0..120 {
    is_blamed = found.cut_off.has(minute) or found.a.has(minute) or found.b.has(minute)
    if is_blamed and not monitor_silent.has(minute) {
      // The monitor may have failed partway through the minute before its silence.
      partial = if monitor_silent.has(minute + 1) { 1 } else { 0 }
      expect down / 60 - interval <= minute < up / 60 + interval + partial
    }
  }
}
