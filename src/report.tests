// Tests one store of a report, on mishaps that shrink to a small example.
import random
import time
import ./model { flags, log_minutes }
import ./picture
import ./printout
import ./repairs { Repairs }
import ./sketches { span }
import ./timeline { State }

// `lines` is the log, without its header.
fn report_on(stores: [Store], lines: [Text], cadence: Cadence, period: Span) -> Report {
  var log = heartbeats.Reader.new(stores, cadence)
  log.add_line("time,store,server")
  for line in lines { log.add_line(line) }
  settings = Settings { period, clocks: Zone.new_utc(), cadence, together: 3 }
  Report.of(stores, log.finish(), settings)
}

fn read_stores(rows: Str, columns: Str = "store,region,hours") -> List<Store> {
  chain.read_stores("{columns}\n{rows}", Zone.new_utc())
}

// Returns the log's lines for a sender that's heard at each of `seconds`.
fn lines_of(sender: Str, seconds: [Int]) -> List<Text> {
  seconds.map(second => "{time.format(Moment.from_seconds(second))},{sender}")
}

// Returns the state of the first store in each minute of the period.
fn states_in(found: Report) -> List<State> {
  found.stores[0].timeline.flat_map(segment => List.filled(segment.span.length(), segment.state))
}

type LogMinute = Int where 0 <= it < log_minutes
type Small = Int where 1 <= it <= 4
type Victim = monitor | both_stores | store | server_a | server_b | other_store | planned
data Mishap { victim: Victim, start: LogMinute, length: LogMinute }

fn strikes(mishaps: [Mishap], victims: [Victim], minute: Int) -> Bool {
  mishaps.any(one => victims.has(one.victim) and 0 <= minute - one.start <= one.length / 4)
}

test "a report agrees with the model" (
  mishaps: [Mishap],
  interval: Small,
  misses: Small,
  phase: Small,
  from: LogMinute,
  is_backwards: Bool,
) {
  cadence = Cadence { interval, misses }
  is_heard = flags(minute => not strikes(mishaps, [:monitor, :both_stores], minute))
  a = flags(m => m % interval == 0 and is_heard[m] and not strikes(mishaps, [:store, :server_a], m))
  b = flags(
    m => (m + phase) % interval == 0
      and is_heard[m]
      and not strikes(mishaps, [:store, :server_b], m)
  )
  other =
    flags(m => (m + 1) % interval == 0 and is_heard[m] and not strikes(mishaps, [:other_store], m))
  own = flags(m => phase == 4 and not strikes(mishaps, [:monitor], m))
  windows = mishaps
    .filter(one => one.victim == :planned)
    .map(one => (Int(one.start), one.start + one.length / 4 + 1))

  var lines = List<Text>()
  for (sender, beats) in [("Ayr,a", a), ("Ayr,b", b), ("Rye,a", other), ("monitor,", own)] {
    for minute, is_sent in beats {
      if is_sent {
        lines.push("{time.format(calendar.moment_of(minute) + 59s)},{sender}")
      }
    }
  }

  if is_backwards { lines.reverse() }
  var stores = read_stores("Ayr,N,Thu 00:20-01:10\nRye,N,24/7")
  for (start, end) in windows { stores[0].maintenance.push(span(start, end)) }
  found = report_on(stores, lines, cadence, span(from, log_minutes))

  own_seconds = List.filled_by(log_minutes, m => 60 * m + 59).filter(second => own[second / 60])
  unknown = model.unknown(flags(m => a[m] or b[m] or other[m] or own[m]), own_seconds, interval)
  expected = model.store(a, b, unknown, windows, cadence).states
  store = found.stores[0]
  expect states_in(found) == expected[from..]

  open = expected[max(from, 20)..max(from, 70)]
  expect store.uptime().up == open.count(state => state is :healthy | :one_server)
  expect store.uptime().down == open.count(state => state == :cut_off)

  // Each minute that's cut off is in one outage, and the incidents have all of the downtime.
  for minute in from..log_minutes {
    if expected[minute] != :cut_off { continue }
    expect store.outages.count(one => one.extent.start <= minute < one.extent.end) == 1
  }

  expect found.incidents.sum(one => one.downtime) == found.stores.sum(one => one.uptime().down)
  expect printout.render(found).contains(store.uptime().percentage())
  expect picture.render(found).contains(">{store.uptime().percentage()}<")
}

type Interval = Int where 1 <= it <= 15

// The monitor works for `log_minutes`, and then crashes for at least the time between its own
// heartbeats, and often less than the servers'. They all keep sending.
test "a crash that the monitor's own heartbeats show is unknown time, and blamed on nobody" (
  interval: Interval,
  own_interval: Small,
  phases: (Interval, Interval),
  crashes: [(LogMinute, Small)],
) {
  is_down = List.filled_by(3 * log_minutes, minute => {
    crashes.any(((start, extra)) => 0 <= minute - log_minutes - start < own_interval + extra - 1)
  })

  var lines = List<Text>()
  for minute, is_lost in is_down {
    if is_lost { continue }
    at = time.format(calendar.moment_of(minute))
    if minute % own_interval == 0 { lines.push("{at},monitor,") }
    if (minute + phases.0) % interval == 0 { lines.push("{at},Ayr,a") }
    if (minute + phases.1) % interval == 0 { lines.push("{at},Ayr,b") }
  }

  cadence = Cadence { interval, misses: 1 }
  found = report_on(read_stores("Ayr,N,24/7"), lines, cadence, span(0, is_down.size))
  for minute, state in states_in(found) {
    expect state is :healthy | :unknown
    if is_down[minute] { expect state == :unknown }
    if minute < log_minutes - own_interval { expect state == :healthy }
  }
}

// Server b's last heartbeat before the swap is at most an interval before c's first.
test "a swap with no gap costs the store nothing" (
  interval: Small,
  misses: Small,
  swap: LogMinute,
  overlap: LogMinute,
  is_backwards: Bool,
) {
  var lines = List<Text>()
  for minute in 0..log_minutes {
    at = time.format(calendar.moment_of(minute))
    lines.push("{at},Ayr,a")
    if minute % interval == 0 and minute < swap + overlap { lines.push("{at},Ayr,b") }
    if minute >= swap and (minute - swap) % interval == 0 { lines.push("{at},Ayr,c") }
  }

  if is_backwards { lines.reverse() }
  stores = read_stores("Ayr,N,24/7,b > c", "store,region,hours,replaced")
  found = report_on(stores, lines, Cadence { interval, misses }, span(0, log_minutes))
  expect found.stores[0].minutes(:healthy) == log_minutes
  expect Repairs.of(found).faults == []
}

// Returns a monitor's heartbeats until past `minutes`. Each gap is at least `shortest` seconds and
// less than half as long again, so they're all on time.
fn on_time_heartbeats(seed: u64, shortest: Int, minutes: Int) -> List<Int> {
  var rng = random.new(seed)
  var seconds: List<Int> = [rng.below(60)]
  spread = rng.between(1, shortest / 2)
  while seconds[seconds.size - 1] < 60 * minutes {
    seconds.push(seconds[seconds.size - 1] + shortest + rng.below(spread))
  }

  seconds
}

// Returns the lines of a store whose servers send by the clock, except during `outage`.
fn store_lines(store: Str, interval: Int, minutes: Int, outage: Span?) -> List<Text> {
  seconds = List
    .filled_by(minutes, minute => minute)
    .filter(minute => minute % interval == 0)
    .filter(minute => not (outage is some(down) and down.start <= minute < down.end))
    .map(minute => 60 * minute + 10)
  lines_of("{store},a", seconds) + lines_of("{store},b", seconds)
}

type AboutAMinute = Int where 40 <= it <= 80

// This goes by what really happened, and not by the rules.
test "a monitor that logs about once a minute, always on time, never hides an outage" (
  seed: u64,
  shortest_gap: AboutAMinute,
  interval: Interval,
  misses: Small,
  outage: (Small, Small),
  is_whole_chain: Bool,
) {
  minutes = 12 * interval
  down = span(outage.0 * interval, (outage.0 + misses + outage.1 - 1) * interval)
  lines = lines_of("monitor,", on_time_heartbeats(seed, shortest_gap, minutes))
    + store_lines("Ayr", interval, minutes, down)
    + store_lines("Rye", interval, minutes, if is_whole_chain { down } else { none })
  stores = read_stores("Ayr,N,24/7\nRye,N,24/7")
  found = report_on(stores, lines, Cadence { interval, misses }, span(0, minutes))
  for minute, state in states_in(found) {
    expect state == if down.start <= minute < down.end { :cut_off } else { :healthy }
  }
}

type SlowGap = Int where 80 <= it <= 600

test "however slow an on-time monitor is, the whole chain is cut off between its heartbeats" (
  seed: u64,
  shortest_gap: SlowGap,
  interval: Small,
  misses: Small,
  start: LogMinute,
) {
  down = span(interval * (1 + start), interval * (1 + start + 60))
  minutes = down.end + 20
  own = on_time_heartbeats(seed, shortest_gap, minutes)
  lines = lines_of("monitor,", own) + store_lines("Ayr", interval, minutes, down)
  stores = read_stores("Ayr,N,24/7")
  found = report_on(stores, lines, Cadence { interval, misses }, span(0, minutes))
  states = states_in(found)
  during = own.map(second => second / 60).filter(minute => down.start <= minute < down.end)
  for minute in during[0]..=during[during.size - 1] { expect states[minute] == :cut_off }
}

type Second = Int where 0 <= it <= 3600

// Work stops either server, or both, for any part of a window. Otherwise they send on the dot. This
// too goes by what really happened.
test "work that ends inside its window is never charged" (
  interval: Interval,
  misses: Small,
  phases: [Second; 2],
  begun_late: [Second; 2],
  ended_early: [Second; 2],
) {
  window = span(30, 120)
  minutes = 180
  var lines = lines_of("monitor,", List.filled_by(minutes, minute => 60 * minute))
  for at, server in ["a", "b"] {
    (stops, resumes) =
      (60 * window.start + 2 * begun_late[at], 60 * window.end - ended_early[at] / 4)
    due = List.filled_by(
      minutes / interval,
      beat => 60 * interval * beat + phases[at] % (60 * interval),
    )
    lines.append(lines_of("Ayr,{server}", due.filter(second => not (stops <= second < resumes))))
  }

  var stores = read_stores("Ayr,N,24/7")
  stores[0].maintenance.push(window)
  found = report_on(stores, lines, Cadence { interval, misses }, span(0, minutes))
  states = states_in(found)
  expect states[window.start..window.end + interval].all(state => state is :healthy | :maintenance)
}
