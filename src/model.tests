// Follows the rules of README.md and NOTES.md a minute at a time. It shares no code with the
// program.
import ./servers { Cadence }
import ./timeline { State }

pub const log_minutes = 90

// In the model, a set of minutes is a Bool for each minute of the log.
pub fn flags(test: fn(Int) -> Bool) -> List<Bool> { List.filled_by(log_minutes, test) }

// Returns the first minute of the run of equal flags around `minute`, and the one after its last.
fn run_around(set: [Bool], minute: Int) -> (Int, Int) {
  var start = minute, end = minute
  while set.get(start - 1) == set[minute] { start -= 1 }
  while set.get(end) == set[minute] { end += 1 }
  (start, end)
}

// Returns the first and end minutes of the time between each on-time heartbeat and the one before.
fn on_time_waits(seconds: [Int]) -> List<(Int, Int)> {
  var pairs = List<(Int, Int)>()
  for at in 1..seconds.size { pairs.push((seconds[at - 1], seconds[at])) }

  // A gap is on time if at least half of the gaps are more than two thirds of it.
  pairs
    .filter(
      ((from, to)) => 2 * pairs.count(((a, b)) => 3 * (b - a) > 2 * (to - from)) >= pairs.size
    )
    .map(((from, to)) => (from / 60 + 1, to / 60))
}

// `seconds` has the monitor's own heartbeats, in order.
pub fn unknown(heard: [Bool], seconds: [Int], interval: Int) -> List<Bool> {
  own = flags(minute => seconds.any(second => second / 60 == minute))
  listening = on_time_waits(seconds)
  var waits = List<Int>()
  for minute, is_sent in own {
    if is_sent and own[minute + 1..].find(true) is some(skipped) { waits.push(skipped + 1) }
  }

  quiet = flags(minute => {
    (start, end) = run_around(heard, minute)
    is_overdue = own[..minute].has(true)
      and own[minute..].has(true)
      and 2 * waits.count(wait => wait <= end - start) > waits.size
    is_long = start == 0 or end == log_minutes or end - start >= interval
    not heard[minute] and (is_long or is_overdue) and not listening.has((start, end))
  })

  flags(minute => {
    (start, end) = run_around(quiet, minute)
    quiet[minute] or end - start < interval + 2
  })
}

fn silent(beats: [Bool], excused: [Bool], cadence: Cadence, is_server: Bool) -> List<Bool> {
  overdue = flags(minute => not beats[max(0, minute - cadence.interval + 1)..minute + 1].has(true))
  judged = flags(minute => [-1, 0, 1].all(step => excused.get(minute + step) == false))
  flags(minute => {
    (start, end) = run_around(overdue, minute)
    var missed = 0, waited = cadence.interval - 1
    for at in start..end {
      waited = if judged[at] { waited + 1 } else { 0 }
      if waited == cadence.interval {
        missed += 1
        waited = 0
      }
    }

    in_all = excused[start..end].count(is_excused => not is_excused)
    is_too_long =
      missed >= cadence.misses or (is_server and in_all >= (cadence.misses + 2) * cadence.interval)
    is_at_edge =
      minute == start and start > 0 and not excused[minute] and excused.get(minute + 1) != false
    may_be_back = end < log_minutes
      and flags(at => excused[at] and at <= minute and end - at <= cadence.interval + 1).has(true)
    is_let_off = is_at_edge or may_be_back
    not beats.has(true) or (overdue[minute] and is_too_long and not is_let_off)
  })
}

pub data Sender { name: Text, beats: List<Bool> }

// `names` has the one that's in service in each minute. `beats` are its heartbeats, and `retired`
// those of the others.
pub data Line { names: List<Text>, beats: List<Bool>, retired: List<Bool> }

// `senders` has a server's names, oldest first.
pub fn line(senders: [Sender]) -> Line {
  var found = Line { names: [], beats: [], retired: [] }, current = 0
  for minute in 0..log_minutes {
    for at, sender in senders {
      if sender.beats[minute] and at > current { current = at }
    }

    found.names.push(senders[current].name)
    found.beats.push(senders[current].beats[minute])
    found.retired.push(senders[..current].any(sender => sender.beats[minute]))
  }

  found
}

// `is_silent` is about the whole store, and stays true through maintenance and unknown time.
pub data Store { states: List<State>, is_silent: List<Bool>, servers: List<Server> }

pub data Server { beats: List<Bool>, is_silent: List<Bool> }

// Each of `windows` has its first minute and the one after its last.
pub fn store(
  a: [Bool],
  b: [Bool],
  is_unknown: [Bool],
  windows: [(Int, Int)],
  cadence: Cadence,
  retired: [Bool] = [],
) -> Store {
  reached = flags(minute => a[minute] or b[minute] or retired.get(minute) == true)
  cut_off = silent(reached, is_unknown, cadence, is_server: false)
  unheard = flags(minute => is_unknown[minute] or cut_off[minute])
  a_silent = silent(a, unheard, cadence, is_server: true)
  b_silent = silent(b, unheard, cadence, is_server: true)
  var planned = flags(_ => false)
  for (start, end) in windows {
    var until = min(end, log_minutes)
    for (beats, is_silent) in [(reached[..], cut_off[..]), (a, a_silent[..]), (b, b_silent[..])] {
      if is_silent.get(end - 1) == true
          and beats[end..].find(true) is some(wait)
          and wait < cadence.interval {
        until = max(until, end + wait)
      }
    }

    for minute in start..until { planned[minute] = true }
  }

  states = List.filled_by(log_minutes, minute => {
    if is_unknown[minute] { return State.unknown }
    if not (cut_off[minute] or a_silent[minute] or b_silent[minute]) { return :healthy }
    if planned[minute] { :maintenance } else if cut_off[minute] { :cut_off } else { :one_server }
  })

  servers = [Server { beats: a, is_silent: a_silent }, Server { beats: b, is_silent: b_silent }]
  Store { states, is_silent: cut_off, servers }
}

// `minutes` has those that are cut off in the period.
pub data Outage { store: Int, began: Int, is_by: Bool, minutes: List<Int> }

pub fn Store.outages(self, position: Int, from: Int, until: Int) -> List<Outage> {
  var found = List<Outage>(), cut_off = List<Int>()
  for minute in 0..=log_minutes {
    if @states.get(minute) == :cut_off { cut_off.push(minute) }
    if @is_silent.get(minute) == true { continue }
    minutes = cut_off.filter(one => from <= one < until)
    if not minutes.is_empty() {
      began = cut_off[0]
      is_by = began == 0 or @states[began - 1] == :unknown
      found.push(Outage { store: position, began, is_by, minutes })
    }

    cut_off.clear()
  }

  found
}

// `minutes` has those on one server in the period.
pub data Fault {
  store: Int,
  server: Text,
  began: Int,
  is_by: Bool,
  heard_again: Int?,
  minutes: List<Int>,
  cut_off: Int,
}

// Each heartbeat ends a fault, and so does the end of the log. Nothing else does.
pub fn Store.faults(self, position: Int, lines: [Line], from: Int, until: Int) -> List<Fault> {
  var found = List<Fault>()
  for at, server in @servers {
    var alone = List<Int>()
    for minute in 0..=log_minutes {
      if @states.get(minute) == :one_server and server.is_silent[minute] { alone.push(minute) }
      if server.beats.get(minute) == false { continue }
      minutes = alone.filter(one => from <= one < until)
      if not minutes.is_empty() {
        began = alone[0]
        found.push(Fault {
          store: position,
          server: lines[at].names[began],
          began,
          is_by: began == 0 or @states[began - 1] is :unknown | :cut_off,
          heard_again: if minute < log_minutes { minute } else { none },
          minutes,
          cut_off: @states[max(began, from)..min(minute, until)].count(one => one == :cut_off),
        })
      }

      alone.clear()
    }
  }

  found
}

// Takes the fullest window of outages or faults until none is left, and the earlier of two as full.
pub fn groups_of<T: Copy + Equal>(
  members: [T],
  together: Int,
  began: fn(T) -> Int,
) -> List<List<T>> {
  var left = members.sorted_by(began), groups = List<List<T>>()
  while not left.is_empty() {
    var fullest = List<T>()
    for first in left {
      window = left.filter(one => 0 <= began(one) - began(first) <= together)
      if window.size > fullest.size { fullest = window }
    }

    left.retain(one => not fullest.has(one))
    groups.push(fullest)
  }

  groups.sorted_by(group => began(group[0]))
}

// Each list has the region of every store that it's about.
pub fn reach(hit: [Text], chain: [Text]) -> Text {
  if hit.size == 1 { return "Single store" }
  if hit.size == chain.size { return "Whole chain" }

  var regions = chain.sorted().filter(region => {
    hit.count(one => one == region) * 2 >= max(4, chain.count(one => one == region))
  })

  regions.dedup()
  if regions.is_empty() { return "Scattered stores" }
  elsewhere = hit.count(region => not regions.has(region))
  "Regional: {regions.join(", ")}" + if elsewhere > 0 { ", and {elsewhere} elsewhere" } else { "" }
}
