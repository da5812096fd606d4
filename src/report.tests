// Compares whole reports with a model that follows README.md's rules a minute at a time.
import time
import ./picture
import ./printout
import ./sketches { span }
import ./timeline { State }

const log_minutes = 90

type LogMinute = Int where 0 <= it < log_minutes
type Small = Int where 1 <= it <= 4
type Victim = monitor | both_stores | store | server_a | server_b | other_store | planned
data Fault { victim: Victim, start: LogMinute, length: LogMinute }

fn strikes(faults: [Fault], victims: [Victim], minute: Int) -> Bool {
  faults.any(fault => victims.has(fault.victim) and 0 <= minute - fault.start <= fault.length / 4)
}

// In the model, a set of minutes is a Bool for each minute of the log.
fn flags(test: fn(Int) -> Bool) -> List<Bool> { List.filled_by(log_minutes, test) }

// Returns the first minute of the run of equal flags around `minute`, and the one after its last.
fn run_around(set: [Bool], minute: Int) -> (Int, Int) {
  var start = minute, end = minute
  while set.get(start - 1) == set[minute] { start -= 1 }
  while set.get(end) == set[minute] { end += 1 }
  (start, end)
}

fn model_unknown(heard: [Bool], interval: Int) -> List<Bool> {
  quiet = flags(minute => {
    (start, end) = run_around(heard, minute)
    not heard[minute] and (start == 0 or end == log_minutes or end - start >= interval)
  })

  flags(minute => {
    (start, end) = run_around(quiet, minute)
    quiet[minute] or end - start < interval + 2
  })
}

fn model_silent(beats: [Bool], excused: [Bool], cadence: Cadence) -> List<Bool> {
  overdue = flags(minute => not beats[max(0, minute - cadence.interval + 1)..minute + 1].has(true))
  judged = flags(minute => [-1, 0, 1].all(step => excused.get(minute + step) == false))
  flags(minute => {
    (start, end) = run_around(overdue, minute)
    var missed = 0, waited = cadence.interval - 1
    for at in start..end {
      waited = if judged[at] { waited + 1 } else { 0 }
      if waited == cadence.interval {
        missed += 1
        waited = 0
      }
    }

    is_at_edge =
      minute == start and start > 0 and not excused[minute] and excused.get(minute + 1) != false
    not beats.has(true) or (overdue[minute] and missed >= cadence.misses and not is_at_edge)
  })
}

fn model_states(
  a: [Bool],
  b: [Bool],
  heard: [Bool],
  planned: [Bool],
  cadence: Cadence,
) -> List<State> {
  unknown = model_unknown(heard, cadence.interval)
  cut_off = model_silent(flags(minute => a[minute] or b[minute]), unknown, cadence)
  unheard = flags(minute => unknown[minute] or cut_off[minute])
  (a_silent, b_silent) = (model_silent(a, unheard, cadence), model_silent(b, unheard, cadence))
  List.filled_by(log_minutes, minute => {
    if unknown[minute] { return State.unknown }
    if not (cut_off[minute] or a_silent[minute] or b_silent[minute]) { return :healthy }
    if planned[minute] { :maintenance } else if cut_off[minute] { :cut_off } else { :one_server }
  })
}

test "a report agrees with the model" (
  faults: [Fault],
  interval: Small,
  misses: Small,
  phase: Small,
  from: LogMinute,
  is_backwards: Bool,
) {
  cadence = Cadence { interval, misses }
  is_heard = flags(minute => not strikes(faults, [:monitor, :both_stores], minute))
  a = flags(m => m % interval == 0 and is_heard[m] and not strikes(faults, [:store, :server_a], m))
  b = flags(
    m => (m + phase) % interval == 0 and is_heard[m] and not strikes(faults, [:store, :server_b], m)
  )
  other =
    flags(m => (m + 1) % interval == 0 and is_heard[m] and not strikes(faults, [:other_store], m))
  own = flags(m => phase == 4 and not strikes(faults, [:monitor], m))
  planned = flags(minute => strikes(faults, [:planned], minute))

  var lines = List<Text>()
  for (sender, beats) in [("Ayr,a", a), ("Ayr,b", b), ("Rye,a", other), ("monitor,", own)] {
    for minute, is_sent in beats {
      if is_sent {
        lines.push("{time.format(calendar.moment_of(minute) + 59s)},{sender}")
      }
    }
  }

  if is_backwards { lines.reverse() }
  var stores =
    chain.read_stores("store,region,hours\nAyr,N,Thu 00:20-01:10\nRye,N,24/7", Zone.new_utc())
  for minute, is_planned in planned {
    if is_planned { stores[0].maintenance.push(span(minute, minute + 1)) }
  }

  var log = heartbeats.Reader.new(stores, cadence)
  log.add_line("time,store,server")
  for line in lines { log.add_line(line) }
  settings = Settings {
    period: span(from, log_minutes),
    clocks: Zone.new_utc(),
    cadence,
    together: 3,
  }

  found = Report.of(stores, log.finish(), settings)

  expected = model_states(a, b, flags(m => a[m] or b[m] or other[m] or own[m]), planned, cadence)
  store = found.stores[0]
  expect store.timeline.flat_map(segment => List.filled(segment.span.length(), segment.state))
    == expected[from..]

  open = expected[max(from, 20)..max(from, 70)]
  expect store.uptime().up == open.count(state => state is :healthy | :one_server)
  expect store.uptime().down == open.count(state => state == :cut_off)

  // Each minute that's cut off is in one outage, and the incidents have all of the downtime.
  for minute in from..log_minutes {
    if expected[minute] != :cut_off { continue }
    expect store.outages.count(one => one.extent.start <= minute < one.extent.end) == 1
  }

  expect found.incidents.sum(one => one.downtime) == found.stores.sum(one => one.uptime().down)
  expect printout.render(found).contains(store.uptime().percentage())
  expect picture.render(found).contains(">{store.uptime().percentage()}<")
}
