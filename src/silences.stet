// Works out from heartbeats when a store or one of its servers was silent.
//
// Each level is judged only on time when the level above it was heard. So a silent monitor isn't
// blamed on the stores, and a store that's cut off isn't blamed on one of its servers.
part proofs/silences

import ./servers { Cadence, Positive, Servers }
import ./spans {
  Minute, Span, Spans, are_apart, avoids, count_minutes, covers, earliest, includes, is_gap, latest,
}

// The silences of a store and of each of its servers. These may overlap: a store that's cut off
// stays so through a silence of the monitor.
pub data Silences { cut_off: Spans, a: Spans, b: Spans }

pub spec fn Silences.has_silent_server(self, minute: Int) -> Bool {
  covers(@a.list, minute) or covers(@b.list, minute)
}

// Whether a minute is neither excused nor next to one that is.
pub spec fn is_judged(excused: [Span], minute: Int) -> Bool {
  earliest < minute < latest - 1
    and not (covers(excused, minute - 1) or covers(excused, minute) or covers(excused, minute + 1))
}

// Returns where the run of judged minutes before `minute` begins, looking back as far as `start`.
spec fn judged_since(excused: [Span], start: Int, minute: Int) -> Int {
  claim if start <= minute { start <= result <= minute }
  claim result <= start or not is_judged(excused, result - 1)
  claim every one in result..minute { is_judged(excused, one) }
  decreases minute - start

  if minute > start and is_judged(excused, minute - 1) {
    judged_since(excused, start, minute - 1)
  } else {
    minute
  }
}

// Whether a heartbeat counts as missed in `minute`, if they've been overdue since `start`.
spec fn is_missed(excused: [Span], interval: Positive, start: Int, minute: Int) -> Bool {
  since = judged_since(excused, start, minute)
  waited = if since == start { minute - since } else { minute - since + 1 }
  is_judged(excused, minute) and waited % interval == 0
}

spec fn count_missed(excused: [Span], interval: Positive, gap: Span) -> Int {
  count_minutes(gap.start, gap.end, minute => is_missed(excused, interval, gap.start, minute))
}

// What's being judged: a whole store, or one of its servers.
pub type Level = store | server

spec fn count_overdue(excused: [Span], gap: Span) -> Int {
  count_minutes(gap.start, gap.end, minute => not covers(excused, minute))
}

// Whether enough of a gap's heartbeats were missed, or it's a server's and is too long in all.
spec fn is_too_long(gap: Span, level: Level, excused: [Span], cadence: Cadence) -> Bool {
  count_missed(excused, cadence.interval, gap) >= cadence.misses
    or (level == :server and count_overdue(excused, gap) >= (cadence.misses + 2) * cadence.interval)
}

// Whether `minute` is in a gap that's too long. Its first minute is let off if excused time begins
// in the next. So is all that follows excused time, if the gap ends within an interval of that.
spec fn is_silenced_by(
  gap: Span,
  level: Level,
  excused: [Span],
  cadence: Cadence,
  minute: Int,
) -> Bool {
  gap.start <= minute < gap.end
    and is_too_long(gap, level, excused, cadence)
    and not (minute == gap.start and covers(excused, minute + 1) and not covers(excused, minute))
    and every earlier in gap.end - cadence.interval - 1..minute + 1 { not covers(excused, earlier) }
}

// README.md's rule for a server or a store. One that was never heard is silent throughout.
pub spec fn is_silent(
  level: Level,
  vouched: [Span],
  excused: [Span],
  cadence: Cadence,
  minute: Int,
) -> Bool {
  vouched.size == 0 or any gap: Span {
    is_gap(vouched, gap) and is_silenced_by(gap, level, excused, cadence, minute)
  }
}

// Whether a sender is overdue all through `stretch`, which is long enough for every miss that's
// allowed, and has no excused time in it or next to it.
pub spec fn is_long_absence(
  stretch: Span,
  vouched: [Span],
  excused: [Span],
  cadence: Cadence,
) -> Bool {
  stretch.end - stretch.start >= cadence.misses * cadence.interval
    and avoids(vouched, stretch)
    and every minute in stretch.start..stretch.end { is_judged(excused, minute) }
}

// Whether `minute` is part of the wait that even a working sender causes after excused time: up to
// an interval for its next heartbeat, counted from the partial minute in which listening resumed.
pub spec fn is_ordinary_wait(vouched: [Span], excused: [Span], interval: Int, minute: Int) -> Bool {
  any resumed: Minute {
    any heard: Minute {
      resumed <= minute < heard <= resumed + interval
        and covers(excused, resumed - 1)
        and covers(vouched, heard)
    }
  }
}

// Whether a server has been overdue for the misses that are allowed and two intervals more, in all
// the minutes up to this one when its store was heard, and isn't about to come back.
pub spec fn is_long_dead(vouched: [Span], unheard: [Span], cadence: Cadence, minute: Int) -> Bool {
  any wait: Span {
    avoids(vouched, wait)
      and wait.start <= minute < wait.end - cadence.interval - 1
      and count_minutes(wait.start, minute + 1, one => not covers(unheard, one))
        >= (cadence.misses + 2) * cadence.interval
  }
}

pub fn of_store(servers: Servers, monitor_silent: Spans, cadence: Cadence) -> Silences {
  spec a = servers.a.vouched.list
  spec b = servers.b.vouched.list
  spec all = servers.all_vouched()

  // A store is never cut off while any of its heartbeats vouches for it.
  claim every minute: Int {
    if covers(all, minute) { not covers(result.cut_off.list, minute) }
  }

  // Nor is a server silent while one of its own does.
  claim every minute: Int {
    not (covers(a, minute) and covers(result.a.list, minute))
      and not (covers(b, minute) and covers(result.b.list, minute))
  }

  // Whatever happened before, a store that's heard as soon as a working one would be isn't blamed
  // for the wait, and nor are its servers.
  claim every minute: Int {
    if is_ordinary_wait(all, monitor_silent.list, cadence.interval, minute) {
      not covers(result.cut_off.list, minute)
    }
  }

  claim every minute: Int {
    unheard = result.cut_off.list + monitor_silent.list
    not (is_ordinary_wait(a, unheard, cadence.interval, minute) and covers(result.a.list, minute))
      and not (is_ordinary_wait(b, unheard, cadence.interval, minute)
        and covers(result.b.list, minute))
  }

  // However heartbeats are counted, a long absence is never hidden.
  claim every stretch: Span {
    if is_long_absence(stretch, all, monitor_silent.list, cadence) {
      includes(result.cut_off.list, stretch)
    }
  }

  claim every stretch: Span {
    unheard = result.cut_off.list + monitor_silent.list
    (includes(result.a.list, stretch) or not is_long_absence(stretch, a, unheard, cadence))
      and (includes(result.b.list, stretch) or not is_long_absence(stretch, b, unheard, cadence))
  }

  // Whatever a retired server sends, a server that's long absent while the monitor listens is
  // silent all that time, unless its store is cut off in it or next to it.
  claim every stretch: Span {
    excused = monitor_silent.list
    if every minute in stretch.start - 1..stretch.end + 1 {
      not covers(result.cut_off.list, minute)
    } {
      (includes(result.a.list, stretch) or not is_long_absence(stretch, a, excused, cadence))
        and (includes(result.b.list, stretch) or not is_long_absence(stretch, b, excused, cadence))
    }
  }

  // However often the store is cut off, a server that's long dead is silent.
  claim every minute: Int {
    unheard = result.cut_off.list + monitor_silent.list
    (covers(result.a.list, minute) or not is_long_dead(a, unheard, cadence, minute))
      and (covers(result.b.list, minute) or not is_long_dead(b, unheard, cadence, minute))
  }

  // A store is cut off exactly when its servers and their retired names are silent as one.
  claim every minute in earliest..latest {
    covers(result.cut_off.list, minute)
      == is_silent(:store, all, monitor_silent.list, cadence, minute)
  }

  // Each server is judged on the time when its store was heard.
  claim every minute in earliest..latest {
    unheard = result.cut_off.list + monitor_silent.list
    covers(result.a.list, minute) == is_silent(:server, a, unheard, cadence, minute)
      and covers(result.b.list, minute) == is_silent(:server, b, unheard, cadence, minute)
  }

  reached = servers.reached()
  cut_off = find(:store, reached, monitor_silent, cadence)
  store_unheard = cut_off.union(monitor_silent)
  spec unheard = cut_off.list + monitor_silent.list
  proof only_minutes_matter(
    :store, reached.list, all, monitor_silent.list, monitor_silent.list, cadence,
  )
  proof only_minutes_matter(:server, a, a, store_unheard.list, unheard, cadence)
  proof only_minutes_matter(:server, b, b, store_unheard.list, unheard, cadence)
  Silences {
    cut_off,
    a: find(:server, servers.a.vouched, store_unheard, cadence),
    b: find(:server, servers.b.vouched, store_unheard, cadence),
  }
}

// Returns the gaps in `vouched` in which too many heartbeats were missed, or a server was long
// overdue. No heartbeat could have been heard in `excused` time, so that doesn't count.
fn find(level: Level, vouched: Spans, excused: Spans, cadence: Cadence) -> Spans {
  claim every minute: Int {
    not (covers(vouched.list, minute) and covers(result.list, minute))
  }

  claim every minute in earliest..latest {
    covers(result.list, minute) == is_silent(level, vouched.list, excused.list, cadence, minute)
  }

  claim every stretch: Span {
    if is_long_absence(stretch, vouched.list, excused.list, cadence) {
      includes(result.list, stretch)
    }
  }

  claim every minute: Int {
    if level == :server and is_long_dead(vouched.list, excused.list, cadence, minute) {
      covers(result.list, minute)
    }
  }

  if vouched.list.is_empty() { return Spans.of([spans.all_time]) }

  judged = clear_of(excused)
  var silences = List<Span>()
  gaps = vouched.gaps()
  proof spans.gaps_are_listed(vouched.list, gaps)
  proof long_absences_are_silent(level, vouched.list, gaps, excused.list, cadence)
  proof long_dead_is_silent(vouched.list, gaps, excused.list, cadence)
  for at, gap in gaps {
    invariant every minute: Int {
      covers(silences, minute)
        == any done in gaps[..at] { is_silenced_by(done, level, excused.list, cadence, minute) }
    }

    proof parts_count_missed(gap, judged.within(gap), excused.list, cadence.interval)
    is_silence = missed_in(gap, judged, cadence.interval) >= cadence.misses
      or (level == :server and is_long_overdue(gap, excused, cadence))
    if not is_silence { continue }

    // A heartbeat that was due in the minute before excused time may have been lost to it.
    is_at_edge = excused.has(gap.start + 1) and not excused.has(gap.start)
    start = if is_at_edge { gap.start + 1 } else { gap.start }
    end = end_of_silence(gap, excused, cadence.interval)
    if start < end { silences.push(Span { start, end }) }
  }

  Spans.of(silences)
}

// A store may be heard too briefly between outages for any of a server's heartbeats to count as
// missed, so its overdue minutes are added up too.
fn is_long_overdue(gap: Span, excused: Spans, cadence: Cadence) -> Bool {
  claim result == (count_overdue(excused.list, gap) >= (cadence.misses + 2) * cadence.interval)

  proof overdue_is_the_rest(gap, excused.within(gap), excused.list)
  overdue = gap.length() - excused.within(gap).sum(part => part.length())
  overdue >= (cadence.misses + 2) * cadence.interval
}

// A sender that's heard within an interval of excused time may have recovered during it, so its
// silence ends there. The extra minute is the partial one in which listening resumed.
fn end_of_silence(gap: Span, excused: Spans, interval: Positive) -> Minute {
  claim result <= gap.end
  claim every minute in gap.start..gap.end {
    (minute < result)
      == every earlier in gap.end - interval - 1..minute + 1 { not covers(excused.list, earlier) }
  }

  from = max(earliest, gap.end - interval - 1)
  run = excused.run_at(from)
  if run.is_inside { from } else { min(run.until, gap.end) }
}

// Returns the minutes that are neither in `excused` nor next to it. A silence seldom begins or ends
// on the minute, so it has usually taken part of its neighbors.
fn clear_of(excused: Spans) -> Spans {
  claim every minute: Int {
    covers(result.list, minute) == is_judged(excused.list, minute)
  }

  Spans.of(excused.gaps().filter_map(gap => {
    if gap.length() > 2 { Span { start: gap.start + 1, end: gap.end - 1 } } else { none }
  }))
}

// Counts the heartbeats that were surely due in the judged parts of a gap. One is due as the gap
// begins. After excused time the server's rhythm isn't known, so only whole intervals count.
fn missed_in(gap: Span, judged: Spans, interval: Positive) -> Int {
  claim result == judged.within(gap).sum(part => missed_in_part(part, gap, interval))

  judged.within(gap).sum(part => {
    if part.start == gap.start {
      part.length().ceil_div(interval)
    } else {
      part.length() / interval
    }
  })
}
