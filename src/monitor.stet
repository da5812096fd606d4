// Works out from the minutes in which anyone was heard when the monitor was silent.
part specs/monitor, proofs/monitor

import ./servers { Positive }
import ./spans { Minute, Span, Spans, are_apart, covers, is_gap }

// The monitor's own heartbeats. `usual_gap` and `interval` are separate medians, and neither can be
// worked out from the other: a monitor that logs every 20 seconds has 20 and 1.
pub type Pulse {
  seconds: List<Int>,  // When each came, since 1970.
  // The median of the seconds between heartbeats. It says whether one was on time.
  usual_gap: Int,
  // The median of the steps between minutes that have a heartbeat. It says how many quiet minutes
  // make a silence.
  interval: Int,
  lasting: Span,  // From the first heartbeat's minute to the last's. `interval` only applies here.
}
  claim @seconds.is_sorted()

pub fn Pulse.of(heartbeats: Set<Int>) -> Pulse? {
  seconds = heartbeats.keys().sorted()
  var minutes = seconds.map(second => second.floor_div(60))
  minutes.dedup()
  if minutes.size < 2 { return none }
  Pulse {
    usual_gap: median_gap(seconds),
    seconds,
    interval: median_gap(minutes),
    lasting: Span { start: minutes[0], end: minutes[minutes.size - 1] },
  }
}

// With the median, neither a crash nor a restart's early heartbeat sets the pace.
fn median_gap(times: [Int]) -> Int {
  require times.size >= 2

  gaps = List.filled_by(times.size - 1, at => times[at + 1] - times[at]).sorted()
  gaps[gaps.size / 2]
}

fn Pulse.bridges(self, run: Span) -> Bool {
  claim result == is_bridged(run, self)

  next = @seconds.partition_point(second => second < 60 * run.start)
  if next == 0 or next == @seconds.size { return false }
  (before, after) = (@seconds[next - 1], @seconds[next])
  before.floor_div(60) == run.start - 1
    and after.floor_div(60) == run.end
    and 2 * (after - before) < 3 * @usual_gap
}

// Returns when the monitor wasn't listening, given the minutes in which it heard from anyone.
pub fn silent_time(heard: Spans, pulse: Pulse?, interval: Positive) -> Spans {
  // It's silent when it hears nobody for a whole interval, unless that's just the wait for one of
  // its own heartbeats that came on time. No other time is silent, apart from its brief returns.
  claim every minute: Int {
    covers(result.list, minute) == is_monitor_silent(heard.list, pulse, interval, minute)
  }

  // While it logs about once a minute and on time, it's never taken to be silent.
  claim every minute: Int {
    if is_keeping_time(heard.list, pulse, interval, minute) { not covers(result.list, minute) }
  }

  gaps = quiet_gaps(heard, pulse, interval)
  proof never_silent(heard.list, pulse, interval)

  // A brief return has a quiet minute on each side of it.
  prove every at in 1..gaps.size {
    if gaps[at].start - gaps[at - 1].end < interval + 2 {
      every minute in gaps[at - 1].end..gaps[at].start {
        is_monitor_silent(heard.list, pulse, interval, minute)
      }
    }
  } by {
    prove covers(gaps, gaps[at - 1].end - 1) and covers(gaps, gaps[at].start)
  }

  Spans.of(gaps + brief_returns(gaps, interval))
}

fn quiet_gaps(heard: Spans, pulse: Pulse?, interval: Positive) -> List<Span> {
  claim are_apart(result)
  claim every minute: Int {
    covers(result, minute) == is_quiet(heard.list, pulse, interval, minute)
  }

  gaps = heard.gaps()
  proof spans.gaps_are_listed(heard.list, gaps)
  gaps.filter(gap => {
    own = pulse else return gap.length() >= interval
    skips_own = gap.length() >= own.interval and gap.clip(own.lasting) is not none
    (gap.length() >= interval or skips_own) and not own.bridges(gap)
  })
}

// A monitor that keeps crashing hears a few heartbeats each time it starts. That says nothing about
// the other servers, unless it listens for a whole interval between two partial minutes.
fn brief_returns(gaps: [Span], interval: Positive) -> List<Span> {
  proved require are_apart(gaps)
  claim every minute: Int {
    covers(result, minute) == any at in 1..gaps.size {
      gaps[at - 1].end <= minute < gaps[at].start
        and gaps[at].start - gaps[at - 1].end < interval + 2
    }
  }

  var brief = List<Span>()
  for at in 1..gaps.size {
    between = Span { start: gaps[at - 1].end, end: gaps[at].start }
    if between.length() < interval + 2 { brief.push(between) }
  }

  brief
}
