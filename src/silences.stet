// Works out from heartbeats when the monitor, a store or one of its servers was silent.
//
// Each level is judged only on time when the level above it was heard. So a silent monitor isn't
// blamed on the stores, and a store that's cut off isn't blamed on one of its servers.
part proofs/silences

import ./servers { Cadence, Positive, Servers }
import ./spans {
  Minute, Span, Spans, are_apart, avoids, count_minutes, covers, earliest, includes, latest,
}

// The silences of a store and of each of its servers. These may overlap: a store that's cut off
// stays so through a silence of the monitor.
pub data Silences { cut_off: Spans, a: Spans, b: Spans }

pub spec fn Silences.has_silent_server(self, minute: Int) -> Bool {
  covers(@a.list, minute) or covers(@b.list, minute)
}

// The monitor's own heartbeats, which came at `seconds` since 1970. They usually come every
// `interval` minutes from the first to the last, which is `usual_gap` when it's counted in seconds.
pub type Pulse { seconds: List<Int>, usual_gap: Int, interval: Int, lasting: Span }
  claim @seconds.is_sorted()

pub fn Pulse.of(heartbeats: Set<Int>) -> Pulse? {
  seconds = heartbeats.keys().sorted()
  var minutes = seconds.map(second => second.floor_div(60))
  minutes.dedup()
  if minutes.size < 2 { return none }
  Pulse {
    usual_gap: median_gap(seconds),
    seconds,
    interval: median_gap(minutes),
    lasting: Span { start: minutes[0], end: minutes[minutes.size - 1] },
  }
}

// With the median, neither a crash nor a restart's early heartbeat sets the usual gap.
fn median_gap(times: [Int]) -> Int {
  require times.size >= 2

  gaps = List.filled_by(times.size - 1, at => times[at + 1] - times[at]).sorted()
  gaps[gaps.size / 2]
}

spec fn Pulse.minute_at(self, at: Int) -> Int { @seconds[at].floor_div(60) }

spec fn Pulse.is_on_time(self, at: Int) -> Bool {
  2 * (@seconds[at] - @seconds[at - 1]) < 3 * @usual_gap
}

// Whether a heartbeat came in the minute before `run`, and the next came on time in the one after.
spec fn is_bridged(run: Span, pulse: Pulse?) -> Bool {
  pulse is some(own) and any at in 1..own.seconds.size {
    own.minute_at(at - 1) == run.start - 1 and own.minute_at(at) == run.end and own.is_on_time(at)
  }
}

fn Pulse.bridges(self, run: Span) -> Bool {
  claim result == is_bridged(run, self)

  next = @seconds.partition_point(second => second < 60 * run.start)
  if next == 0 or next == @seconds.size { return false }
  (before, after) = (@seconds[next - 1], @seconds[next])
  before.floor_div(60) == run.start - 1
    and after.floor_div(60) == run.end
    and 2 * (after - before) < 3 * @usual_gap
}

// Whether `minute` is in a run in which nobody was heard for a whole interval, and which the
// monitor's own heartbeats don't bridge. That's the servers' interval, or the monitor's own while
// it has a pulse.
pub spec fn is_quiet(heard: [Span], pulse: Pulse?, interval: Int, minute: Int) -> Bool {
  any quiet: Span {
    quiet.start <= minute < quiet.end
      and is_gap(heard, quiet)
      and (quiet.end - quiet.start >= interval or skips_a_beat(quiet, pulse))
      and not is_bridged(quiet, pulse)
  }
}

spec fn skips_a_beat(quiet: Span, pulse: Pulse?) -> Bool {
  pulse is some(own)
    and quiet.end - quiet.start >= own.interval
    and quiet.start < own.lasting.end
    and own.lasting.start < quiet.end
}

// Whether `minute` is quiet, or there are quiet minutes on both sides of it with fewer than the
// interval plus two minutes between them.
pub spec fn is_monitor_silent(heard: [Span], pulse: Pulse?, interval: Int, minute: Int) -> Bool {
  any before: Minute {
    any after: Minute {
      before <= minute <= after
        and after - before - 1 < interval + 2
        and is_quiet(heard, pulse, interval, before)
        and is_quiet(heard, pulse, interval, after)
    }
  }
}

// Whether the monitor's heartbeats from `first` to `last` were all logged, on time and at most two
// minutes apart, for longer than a brief return.
spec fn Pulse.keeps_time(self, first: Int, last: Int, heard: [Span], interval: Int) -> Bool {
  0 <= first <= last < @seconds.size
    and @minute_at(last) + 1 - @minute_at(first) >= interval + 2
    and every at in first..=last { covers(heard, @minute_at(at)) }
    and every at in first + 1..=last { @is_on_time(at) and @seconds[at] - @seconds[at - 1] <= 120 }
}

spec fn is_keeping_time(heard: [Span], pulse: Pulse?, interval: Int, minute: Int) -> Bool {
  pulse is some(own) and any first in 0..own.seconds.size {
    any last in first..own.seconds.size {
      own.keeps_time(first, last, heard, interval)
        and own.minute_at(first) <= minute <= own.minute_at(last)
    }
  }
}

// Returns when the monitor wasn't listening, given the minutes in which it heard from anyone.
pub fn of_monitor(heard: Spans, pulse: Pulse?, interval: Positive) -> Spans {
  // A whole interval without a heartbeat is a silence from its first minute to its last, unless
  // it's just the wait for one of the monitor's own that came on time.
  claim every gap in heard.gaps() {
    if (gap.end - gap.start >= interval or skips_a_beat(gap, pulse))
        and not is_bridged(gap, pulse) {
      every minute in gap.start..gap.end { covers(result.list, minute) }
    }
  }

  // No other time is, apart from the monitor's brief returns.
  claim every minute: Int {
    covers(result.list, minute) == is_monitor_silent(heard.list, pulse, interval, minute)
  }

  // While it logs about once a minute and on time, it's never taken to be silent.
  claim every minute: Int {
    if is_keeping_time(heard.list, pulse, interval, minute) { not covers(result.list, minute) }
  }

  gaps = quiet_gaps(heard, pulse, interval)
  proof never_silent(heard.list, pulse, interval)

  // A brief return has a quiet minute on each side of it.
  prove every at in 1..gaps.size {
    if gaps[at].start - gaps[at - 1].end < interval + 2 {
      every minute in gaps[at - 1].end..gaps[at].start {
        is_monitor_silent(heard.list, pulse, interval, minute)
      }
    }
  } by {
    prove covers(gaps, gaps[at - 1].end - 1) and covers(gaps, gaps[at].start)
  }

  Spans.of(gaps + brief_returns(gaps, interval))
}

fn quiet_gaps(heard: Spans, pulse: Pulse?, interval: Positive) -> List<Span> {
  claim are_apart(result)
  claim every minute: Int {
    covers(result, minute) == is_quiet(heard.list, pulse, interval, minute)
  }

  gaps = heard.gaps()
  proof gaps_are_listed(heard.list, gaps)
  gaps.filter(gap => {
    own = pulse else return gap.length() >= interval
    skips_own = gap.length() >= own.interval and gap.clip(own.lasting) is not none
    (gap.length() >= interval or skips_own) and not own.bridges(gap)
  })
}

// A monitor that keeps crashing hears a few heartbeats each time it starts. That says nothing about
// the other servers, unless it listens for a whole interval between two partial minutes.
fn brief_returns(gaps: [Span], interval: Positive) -> List<Span> {
  proved require are_apart(gaps)
  claim every minute: Int {
    covers(result, minute) == any at in 1..gaps.size {
      gaps[at - 1].end <= minute < gaps[at].start
        and gaps[at].start - gaps[at - 1].end < interval + 2
    }
  }

  var brief = List<Span>()
  for at in 1..gaps.size {
    between = Span { start: gaps[at - 1].end, end: gaps[at].start }
    if between.length() < interval + 2 { brief.push(between) }
  }

  brief
}

// Whether a minute is neither excused nor next to one that is.
pub spec fn is_judged(excused: [Span], minute: Int) -> Bool {
  earliest < minute < latest - 1
    and not (covers(excused, minute - 1) or covers(excused, minute) or covers(excused, minute + 1))
}

// Returns where the run of judged minutes before `minute` begins, looking back as far as `start`.
spec fn judged_since(excused: [Span], start: Int, minute: Int) -> Int {
  claim if start <= minute { start <= result <= minute }
  claim result <= start or not is_judged(excused, result - 1)
  claim every one in result..minute { is_judged(excused, one) }
  decreases minute - start

  if minute > start and is_judged(excused, minute - 1) {
    judged_since(excused, start, minute - 1)
  } else {
    minute
  }
}

// Whether a heartbeat counts as missed in `minute`, if they've been overdue since `start`.
spec fn is_missed(excused: [Span], interval: Positive, start: Int, minute: Int) -> Bool {
  since = judged_since(excused, start, minute)
  waited = if since == start { minute - since } else { minute - since + 1 }
  is_judged(excused, minute) and waited % interval == 0
}

spec fn count_missed(excused: [Span], interval: Positive, gap: Span) -> Int {
  count_minutes(gap.start, gap.end, minute => is_missed(excused, interval, gap.start, minute))
}

// What's being judged: a whole store, or one of its servers.
pub type Level = store | server

spec fn count_overdue(excused: [Span], gap: Span) -> Int {
  count_minutes(gap.start, gap.end, minute => not covers(excused, minute))
}

// Whether enough of a gap's heartbeats were missed, or it's a server's and is too long in all.
spec fn is_too_long(gap: Span, level: Level, excused: [Span], cadence: Cadence) -> Bool {
  count_missed(excused, cadence.interval, gap) >= cadence.misses
    or (level == :server and count_overdue(excused, gap) >= (cadence.misses + 2) * cadence.interval)
}

// Whether `gap` runs from one vouched minute to the next.
spec fn is_gap(vouched: [Span], gap: Span) -> Bool {
  avoids(vouched, gap)
    and (gap.start == earliest or covers(vouched, gap.start - 1))
    and (gap.end == latest or covers(vouched, gap.end))
}

// Whether `minute` is in a gap that's too long. Its first minute is let off if excused time begins
// in the next. So is all that follows excused time, if the gap ends within an interval of that.
spec fn is_silenced_by(
  gap: Span,
  level: Level,
  excused: [Span],
  cadence: Cadence,
  minute: Int,
) -> Bool {
  gap.start <= minute < gap.end
    and is_too_long(gap, level, excused, cadence)
    and not (minute == gap.start and covers(excused, minute + 1) and not covers(excused, minute))
    and every earlier in gap.end - cadence.interval - 1..minute + 1 { not covers(excused, earlier) }
}

// README.md's rule for a server or a store. One that was never heard is silent throughout.
pub spec fn is_silent(
  level: Level,
  vouched: [Span],
  excused: [Span],
  cadence: Cadence,
  minute: Int,
) -> Bool {
  vouched.size == 0 or any gap: Span {
    is_gap(vouched, gap) and is_silenced_by(gap, level, excused, cadence, minute)
  }
}

// Whether a sender is overdue all through `stretch`, which is long enough for every miss that's
// allowed, and has no excused time in it or next to it.
pub spec fn is_long_absence(
  stretch: Span,
  vouched: [Span],
  excused: [Span],
  cadence: Cadence,
) -> Bool {
  stretch.end - stretch.start >= cadence.misses * cadence.interval
    and avoids(vouched, stretch)
    and every minute in stretch.start..stretch.end { is_judged(excused, minute) }
}

// Whether `minute` is part of the wait that even a working sender causes after excused time: up to
// an interval for its next heartbeat, counted from the partial minute in which listening resumed.
pub spec fn is_ordinary_wait(vouched: [Span], excused: [Span], interval: Int, minute: Int) -> Bool {
  any resumed: Minute {
    any heard: Minute {
      resumed <= minute < heard <= resumed + interval
        and covers(excused, resumed - 1)
        and covers(vouched, heard)
    }
  }
}

// Whether a server has been overdue for the misses that are allowed and two intervals more, in all
// the minutes up to this one when its store was heard, and isn't about to come back.
pub spec fn is_long_dead(vouched: [Span], unheard: [Span], cadence: Cadence, minute: Int) -> Bool {
  any wait: Span {
    avoids(vouched, wait)
      and wait.start <= minute < wait.end - cadence.interval - 1
      and count_minutes(wait.start, minute + 1, one => not covers(unheard, one))
        >= (cadence.misses + 2) * cadence.interval
  }
}

pub fn of_store(servers: Servers, monitor_silent: Spans, cadence: Cadence) -> Silences {
  spec a = servers.a.vouched.list
  spec b = servers.b.vouched.list
  spec all = servers.all_vouched()

  // A store is never cut off while any of its heartbeats vouches for it.
  claim every minute: Int {
    if covers(all, minute) { not covers(result.cut_off.list, minute) }
  }

  // Nor is a server silent while one of its own does.
  claim every minute: Int {
    not (covers(a, minute) and covers(result.a.list, minute))
      and not (covers(b, minute) and covers(result.b.list, minute))
  }

  // Whatever happened before, a store that's heard as soon as a working one would be isn't blamed
  // for the wait, and nor are its servers.
  claim every minute: Int {
    if is_ordinary_wait(all, monitor_silent.list, cadence.interval, minute) {
      not covers(result.cut_off.list, minute)
    }
  }

  claim every minute: Int {
    unheard = result.cut_off.list + monitor_silent.list
    not (is_ordinary_wait(a, unheard, cadence.interval, minute) and covers(result.a.list, minute))
      and not (is_ordinary_wait(b, unheard, cadence.interval, minute)
        and covers(result.b.list, minute))
  }

  // However heartbeats are counted, a long absence is never hidden.
  claim every stretch: Span {
    if is_long_absence(stretch, all, monitor_silent.list, cadence) {
      includes(result.cut_off.list, stretch)
    }
  }

  claim every stretch: Span {
    unheard = result.cut_off.list + monitor_silent.list
    (includes(result.a.list, stretch) or not is_long_absence(stretch, a, unheard, cadence))
      and (includes(result.b.list, stretch) or not is_long_absence(stretch, b, unheard, cadence))
  }

  // Whatever a retired server sends, a server that's long absent while the monitor listens is
  // silent all that time, unless its store is cut off in it or next to it.
  claim every stretch: Span {
    excused = monitor_silent.list
    if every minute in stretch.start - 1..stretch.end + 1 {
      not covers(result.cut_off.list, minute)
    } {
      (includes(result.a.list, stretch) or not is_long_absence(stretch, a, excused, cadence))
        and (includes(result.b.list, stretch) or not is_long_absence(stretch, b, excused, cadence))
    }
  }

  // However often the store is cut off, a server that's long dead is silent.
  claim every minute: Int {
    unheard = result.cut_off.list + monitor_silent.list
    (covers(result.a.list, minute) or not is_long_dead(a, unheard, cadence, minute))
      and (covers(result.b.list, minute) or not is_long_dead(b, unheard, cadence, minute))
  }

  // A store is cut off exactly when its servers and their retired names are silent as one.
  claim every minute in earliest..latest {
    covers(result.cut_off.list, minute)
      == is_silent(:store, all, monitor_silent.list, cadence, minute)
  }

  // Each server is judged on the time when its store was heard.
  claim every minute in earliest..latest {
    unheard = result.cut_off.list + monitor_silent.list
    covers(result.a.list, minute) == is_silent(:server, a, unheard, cadence, minute)
      and covers(result.b.list, minute) == is_silent(:server, b, unheard, cadence, minute)
  }

  reached = servers.reached()
  cut_off = find(:store, reached, monitor_silent, cadence)
  store_unheard = cut_off.union(monitor_silent)
  spec unheard = cut_off.list + monitor_silent.list
  proof only_minutes_matter(
    :store, reached.list, all, monitor_silent.list, monitor_silent.list, cadence,
  )
  proof only_minutes_matter(:server, a, a, store_unheard.list, unheard, cadence)
  proof only_minutes_matter(:server, b, b, store_unheard.list, unheard, cadence)
  Silences {
    cut_off,
    a: find(:server, servers.a.vouched, store_unheard, cadence),
    b: find(:server, servers.b.vouched, store_unheard, cadence),
  }
}

// Returns the gaps in `vouched` in which too many heartbeats were missed, or a server was long
// overdue. No heartbeat could have been heard in `excused` time, so that doesn't count.
fn find(level: Level, vouched: Spans, excused: Spans, cadence: Cadence) -> Spans {
  claim every minute: Int {
    not (covers(vouched.list, minute) and covers(result.list, minute))
  }

  claim every minute in earliest..latest {
    covers(result.list, minute) == is_silent(level, vouched.list, excused.list, cadence, minute)
  }

  claim every stretch: Span {
    if is_long_absence(stretch, vouched.list, excused.list, cadence) {
      includes(result.list, stretch)
    }
  }

  claim every minute: Int {
    if level == :server and is_long_dead(vouched.list, excused.list, cadence, minute) {
      covers(result.list, minute)
    }
  }

  if vouched.list.is_empty() { return Spans.of([spans.all_time]) }

  judged = clear_of(excused)
  var silences = List<Span>()
  gaps = vouched.gaps()
  proof gaps_are_listed(vouched.list, gaps)
  proof long_absences_are_silent(level, vouched.list, gaps, excused.list, cadence)
  proof long_dead_is_silent(vouched.list, gaps, excused.list, cadence)
  for at, gap in gaps {
    invariant every minute: Int {
      covers(silences, minute)
        == any done in gaps[..at] { is_silenced_by(done, level, excused.list, cadence, minute) }
    }

    proof parts_count_missed(gap, judged.within(gap), excused.list, cadence.interval)
    is_silence = missed_in(gap, judged, cadence.interval) >= cadence.misses
      or (level == :server and is_long_overdue(gap, excused, cadence))
    if not is_silence { continue }

    // A heartbeat that was due in the minute before excused time may have been lost to it.
    is_at_edge = excused.has(gap.start + 1) and not excused.has(gap.start)
    start = if is_at_edge { gap.start + 1 } else { gap.start }
    end = end_of_silence(gap, excused, cadence.interval)
    if start < end { silences.push(Span { start, end }) }
  }

  Spans.of(silences)
}

// A store may be heard too briefly between outages for any of a server's heartbeats to count as
// missed, so its overdue minutes are added up too.
fn is_long_overdue(gap: Span, excused: Spans, cadence: Cadence) -> Bool {
  claim result == (count_overdue(excused.list, gap) >= (cadence.misses + 2) * cadence.interval)

  proof overdue_is_the_rest(gap, excused.within(gap), excused.list)
  overdue = gap.length() - excused.within(gap).sum(part => part.length())
  overdue >= (cadence.misses + 2) * cadence.interval
}

// A sender that's heard within an interval of excused time may have recovered during it, so its
// silence ends there. The extra minute is the partial one in which listening resumed.
fn end_of_silence(gap: Span, excused: Spans, interval: Positive) -> Minute {
  claim result <= gap.end
  claim every minute in gap.start..gap.end {
    (minute < result)
      == every earlier in gap.end - interval - 1..minute + 1 { not covers(excused.list, earlier) }
  }

  from = max(earliest, gap.end - interval - 1)
  run = excused.run_at(from)
  if run.is_inside { from } else { min(run.until, gap.end) }
}

// Returns the minutes that are neither in `excused` nor next to it. A silence seldom begins or ends
// on the minute, so it has usually taken part of its neighbors.
fn clear_of(excused: Spans) -> Spans {
  claim every minute: Int {
    covers(result.list, minute) == is_judged(excused.list, minute)
  }

  Spans.of(excused.gaps().filter_map(gap => {
    if gap.length() > 2 { Span { start: gap.start + 1, end: gap.end - 1 } } else { none }
  }))
}

// Counts the heartbeats that were surely due in the judged parts of a gap. One is due as the gap
// begins. After excused time the server's rhythm isn't known, so only whole intervals count.
fn missed_in(gap: Span, judged: Spans, interval: Positive) -> Int {
  claim result == judged.within(gap).sum(part => missed_in_part(part, gap, interval))

  judged.within(gap).sum(part => {
    if part.start == gap.start {
      part.length().ceil_div(interval)
    } else {
      part.length() / interval
    }
  })
}
