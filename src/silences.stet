// Works out from heartbeats when a store or one of its servers was silent.
//
// Each level is judged only on time when the level above it was heard. So a silent monitor isn't
// blamed on the stores, and a store that's cut off isn't blamed on one of its servers.
part specs/silences, proofs/silences

import ./servers { Cadence, Positive, Servers }
import ./spans {
  Minute, Span, Spans, are_apart, avoids, count_minutes, covers, earliest, includes, is_gap, latest,
}

// The silences of a store and of each of its servers. These may overlap: a store that's cut off
// stays so through a silence of the monitor.
pub data Silences { cut_off: Spans, a: Spans, b: Spans }

pub fn of_store(servers: Servers, monitor_silent: Spans, cadence: Cadence) -> Silences {
  spec a = servers.a.vouched.list
  spec b = servers.b.vouched.list
  spec all = servers.all_vouched()

  // A store is cut off exactly when its servers and their retired names are silent as one.
  claim every minute in earliest..latest {
    covers(result.cut_off.list, minute) == is_silent(all, monitor_silent.list, cadence, minute)
  }

  // Each server is judged on the time when its store was heard.
  claim every minute in earliest..latest {
    unheard = result.cut_off.list + monitor_silent.list
    covers(result.a.list, minute) == is_server_silent(a, unheard, cadence, minute)
      and covers(result.b.list, minute) == is_server_silent(b, unheard, cadence, minute)
  }

  // The rest are about harms, and don't use those rules, so they'd catch a mistake in one.
  // A store is never cut off while any of its heartbeats vouches for it.
  claim every minute: Int {
    if covers(all, minute) { not covers(result.cut_off.list, minute) }
  }

  // Nor is a server silent while one of its own does.
  claim every minute: Int {
    not (covers(a, minute) and covers(result.a.list, minute))
      and not (covers(b, minute) and covers(result.b.list, minute))
  }

  // Whatever happened before, a store that's heard as soon as a working one would be isn't blamed
  // for the wait, and nor are its servers.
  claim every minute: Int {
    if is_ordinary_wait(all, monitor_silent.list, cadence.interval, minute) {
      not covers(result.cut_off.list, minute)
    }
  }

  claim every minute: Int {
    unheard = result.cut_off.list + monitor_silent.list
    not (is_ordinary_wait(a, unheard, cadence.interval, minute) and covers(result.a.list, minute))
      and not (is_ordinary_wait(b, unheard, cadence.interval, minute)
        and covers(result.b.list, minute))
  }

  // However heartbeats are counted, a long absence is never hidden.
  claim every stretch: Span {
    if is_long_absence(stretch, all, monitor_silent.list, cadence) {
      includes(result.cut_off.list, stretch)
    }
  }

  claim every stretch: Span {
    unheard = result.cut_off.list + monitor_silent.list
    (includes(result.a.list, stretch) or not is_long_absence(stretch, a, unheard, cadence))
      and (includes(result.b.list, stretch) or not is_long_absence(stretch, b, unheard, cadence))
  }

  // Whatever a retired server sends, a server that's long absent while the monitor listens is
  // silent all that time, unless its store is cut off in it or next to it.
  claim every stretch: Span {
    excused = monitor_silent.list
    if every minute in stretch.start - 1..stretch.end + 1 {
      not covers(result.cut_off.list, minute)
    } {
      (includes(result.a.list, stretch) or not is_long_absence(stretch, a, excused, cadence))
        and (includes(result.b.list, stretch) or not is_long_absence(stretch, b, excused, cadence))
    }
  }

  // However often the store is cut off, a server that's long dead is silent.
  claim every minute: Int {
    unheard = result.cut_off.list + monitor_silent.list
    (covers(result.a.list, minute) or not is_long_dead(a, unheard, cadence, minute))
      and (covers(result.b.list, minute) or not is_long_dead(b, unheard, cadence, minute))
  }

  reached = servers.reached()
  cut_off = cut_off_time(reached, Excused.of(monitor_silent), cadence)
  store_unheard = cut_off.union(monitor_silent)
  excused = Excused.of(store_unheard)

  spec unheard = cut_off.list + monitor_silent.list
  proof only_minutes_matter(reached.list, all, monitor_silent.list, monitor_silent.list, cadence)
  proof only_minutes_matter(a, a, store_unheard.list, unheard, cadence)
  proof only_minutes_matter(b, b, store_unheard.list, unheard, cadence)
  proof long_absences_are_silent(all, reached.gaps(), monitor_silent.list, cadence)
  proof long_absences_are_silent(a, servers.a.vouched.gaps(), unheard, cadence)
  proof long_absences_are_silent(b, servers.b.vouched.gaps(), unheard, cadence)
  proof long_dead_is_silent(a, servers.a.vouched.gaps(), unheard, cadence)
  proof long_dead_is_silent(b, servers.b.vouched.gaps(), unheard, cadence)
  Silences {
    cut_off,
    a: server_silent_time(servers.a.vouched, excused, cadence),
    b: server_silent_time(servers.b.vouched, excused, cadence),
  }
}

// No heartbeat could have been heard in `time`. `judged` has the minutes that are neither in it nor
// next to it, since a silence seldom begins or ends on the minute.
type Excused { time: read Spans, judged: Spans }
  claim every minute: Int {
    covers(@judged.list, minute) == is_judged(@time.list, minute)
  }

fn Excused.of(time: Spans) -> Excused {
  claim result.time == time

  judged = Spans.of(time.gaps().filter_map(gap => {
    if gap.length() > 2 { Span { start: gap.start + 1, end: gap.end - 1 } } else { none }
  }))

  Excused { time, judged }
}

fn cut_off_time(reached: Spans, excused: Excused, cadence: Cadence) -> Spans {
  claim every minute in earliest..latest {
    covers(result.list, minute) == is_silent(reached.list, excused.time.list, cadence, minute)
  }

  if reached.list.is_empty() { return Spans.of([spans.all_time]) }

  gaps = reached.gaps()
  proof spans.gaps_are_listed(reached.list, gaps)
  too_long = gaps.filter(gap => misses_too_many(gap, excused, cadence))
  blamed_time(too_long, excused.time, cadence.interval)
}

fn server_silent_time(vouched: Spans, excused: Excused, cadence: Cadence) -> Spans {
  claim every minute in earliest..latest {
    covers(result.list, minute)
      == is_server_silent(vouched.list, excused.time.list, cadence, minute)
  }

  if vouched.list.is_empty() { return Spans.of([spans.all_time]) }

  gaps = vouched.gaps()
  proof spans.gaps_are_listed(vouched.list, gaps)
  too_long = gaps.filter(gap => {
    misses_too_many(gap, excused, cadence) or is_long_overdue(gap, excused.time, cadence)
  })

  blamed_time(too_long, excused.time, cadence.interval)
}

fn misses_too_many(gap: Span, excused: Excused, cadence: Cadence) -> Bool {
  claim result == (count_missed(excused.time.list, cadence.interval, gap) >= cadence.misses)

  proof parts_count_missed(gap, excused.judged.within(gap), excused.time.list, cadence.interval)
  missed_in(gap, excused.judged, cadence.interval) >= cadence.misses
}

// Counts the heartbeats that were surely due in the judged parts of a gap. One is due as the gap
// begins. After excused time the server's rhythm isn't known, so only whole intervals count.
fn missed_in(gap: Span, judged: Spans, interval: Positive) -> Int {
  claim result == judged.within(gap).sum(part => missed_in_part(part, gap, interval))

  judged.within(gap).sum(part => {
    if part.start == gap.start {
      part.length().ceil_div(interval)
    } else {
      part.length() / interval
    }
  })
}

// A store may be heard too briefly between outages for any of a server's heartbeats to count as
// missed, so its overdue minutes are added up too.
fn is_long_overdue(gap: Span, excused: Spans, cadence: Cadence) -> Bool {
  claim result == (count_overdue(excused.list, gap) >= (cadence.misses + 2) * cadence.interval)

  proof overdue_is_the_rest(gap, excused.within(gap), excused.list)
  overdue = gap.length() - excused.within(gap).sum(part => part.length())
  overdue >= (cadence.misses + 2) * cadence.interval
}

// Returns the silences that gaps make, once they've been found too long.
fn blamed_time(gaps: [Span], excused: Spans, interval: Positive) -> Spans {
  claim every minute: Int {
    covers(result.list, minute)
      == any gap in gaps { is_blamed_in(gap, excused.list, interval, minute) }
  }

  var silences = List<Span>()
  for gap in gaps {
    // A heartbeat that was due in the minute before excused time may have been lost to it.
    is_at_edge = excused.has(gap.start + 1) and not excused.has(gap.start)
    start = if is_at_edge { gap.start + 1 } else { gap.start }
    end = end_of_silence(gap, excused, interval)
    if start < end { silences.push(Span { start, end }) }
  }

  Spans.of(silences)
}

// A sender that's heard within an interval of excused time may have recovered during it, so its
// silence ends there. The extra minute is the partial one in which listening resumed.
fn end_of_silence(gap: Span, excused: Spans, interval: Positive) -> Minute {
  claim result <= gap.end
  claim every minute in gap.start..gap.end {
    (minute < result)
      == every earlier in gap.end - interval - 1..minute + 1 { not covers(excused.list, earlier) }
  }

  from = max(earliest, gap.end - interval - 1)
  run = excused.run_at(from)
  if run.is_inside { from } else { min(run.until, gap.end) }
}
