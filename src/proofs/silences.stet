part of silences

spec fn missed_in_part(part: Span, gap: Span, interval: Positive) -> Int {
  (part.end - part.start + if part.start == gap.start { interval - 1 } else { 0 }) / interval
}

proof fn next_multiple(n: Int, interval: Positive) {
  require n >= 0
  claim (n + 1) / interval == n / interval + if (n + 1) % interval == 0 { 1 } else { 0 }
  claim (n + interval) % interval == n % interval
}

// Counts the missed heartbeats in a run of judged minutes from `from` to `to`.
proof fn missed_in_run(excused: [Span], interval: Positive, start: Int, from: Int, to: Int) {
  require start <= from <= to, from == start or not is_judged(excused, from - 1)
  require every minute in from..to { is_judged(excused, minute) }
  claim judged_since(excused, start, to) == from
  claim count_minutes(from, to, minute => is_missed(excused, interval, start, minute))
    == (to - from + if from == start { interval - 1 } else { 0 }) / interval
  decreases to - from

  if from < to {
    missed_in_run(excused, interval, start, from, to - 1)
    next_multiple(to - 1 - from, interval)
  }
}

proof fn parts_count_missed(gap: Span, parts: [Span], excused: [Span], interval: Positive) {
  require are_apart(parts)
  require every minute: Int {
    covers(parts, minute) == (is_judged(excused, minute) and gap.start <= minute < gap.end)
  }

  claim parts.sum(part => missed_in_part(part, gap, interval))
    == count_missed(excused, interval, gap)

  spans.ends_are_outside(parts)
  spans.count_by_spans(
    parts,
    gap.start,
    gap.end,
    minute => is_missed(excused, interval, gap.start, minute),
  )
  prove every part in parts {
    gap.start <= part.start
      and part.end <= gap.end
      and count_minutes(
        part.start,
        part.end,
        minute => is_missed(excused, interval, gap.start, minute),
      ) == missed_in_part(part, gap, interval)
  } by {
    missed_in_run(excused, interval, gap.start, part.start, part.end)
  }
}

// A silence depends on which minutes the spans have, and not on how they're divided.
proof fn only_minutes_matter(
  vouched: [Span],
  same_vouched: [Span],
  excused: [Span],
  same_excused: [Span],
  cadence: Cadence,
) {
  require every minute: Int { covers(vouched, minute) == covers(same_vouched, minute) }
  require every minute: Int { covers(excused, minute) == covers(same_excused, minute) }
  claim every minute in earliest..latest {
    is_silent(vouched, excused, cadence, minute)
      == is_silent(same_vouched, same_excused, cadence, minute)
  }

  claim every minute in earliest..latest {
    is_server_silent(vouched, excused, cadence, minute)
      == is_server_silent(same_vouched, same_excused, cadence, minute)
  }

  prove if vouched.size > 0 { covers(vouched, vouched[0].start) }
  prove if same_vouched.size > 0 { covers(same_vouched, same_vouched[0].start) }
  prove every gap: Span {
    count_missed(excused, cadence.interval, gap)
      == count_missed(same_excused, cadence.interval, gap)
  } by {
    prove every minute in gap.start..gap.end {
      is_missed(excused, cadence.interval, gap.start, minute)
        == is_missed(same_excused, cadence.interval, gap.start, minute)
    }
  }
}

proof fn missed_in_stretch(stretch: Span, gap: Span, excused: [Span], cadence: Cadence) {
  require gap.start <= stretch.start and stretch.end <= gap.end
  require stretch.end - stretch.start >= cadence.misses * cadence.interval
  require every minute in stretch.start..stretch.end { is_judged(excused, minute) }
  claim count_missed(excused, cadence.interval, gap) >= cadence.misses

  interval = cadence.interval
  from = judged_since(excused, gap.start, stretch.start)
  missed_in_run(excused, interval, gap.start, from, stretch.end)
  spans.count_splits(
    gap.start,
    from,
    gap.end,
    minute => is_missed(excused, interval, gap.start, minute),
  )
}

proof fn long_absences_are_silent(
  vouched: [Span],
  gaps: [Span],
  excused: [Span],
  cadence: Cadence,
) {
  require are_apart(gaps)
  require every minute in earliest..latest { covers(gaps, minute) != covers(vouched, minute) }
  claim every stretch: Span {
    if is_long_absence(stretch, vouched, excused, cadence) {
      every minute in stretch.start..stretch.end { is_silent(vouched, excused, cadence, minute) }
    }
  } by {
    spans.gaps_are_listed(vouched, gaps)
    if gaps.first_where(gap => gap.start <= stretch.start and stretch.end <= gap.end) is some(gap) {
      missed_in_stretch(stretch, gap, excused, cadence)
    }
  }
}

proof fn overdue_is_the_rest(gap: Span, parts: [Span], excused: [Span]) {
  require are_apart(parts)
  require every minute: Int {
    covers(parts, minute) == (covers(excused, minute) and gap.start <= minute < gap.end)
  }

  claim count_overdue(excused, gap)
    == gap.end - gap.start - parts.sum(part => part.end - part.start)

  spans.count_by_spans(parts, gap.start, gap.end, minute => covers(excused, minute))
  prove every part in parts {
    gap.start <= part.start
      and part.end <= gap.end
      and count_minutes(part.start, part.end, minute => covers(excused, minute))
        == part.end - part.start
  } by {
    prove every minute in part.start..part.end { covers(parts, minute) }
  }
}

proof fn long_dead_is_silent(vouched: [Span], gaps: [Span], excused: [Span], cadence: Cadence) {
  require are_apart(gaps)
  require every minute in earliest..latest { covers(gaps, minute) != covers(vouched, minute) }
  claim every minute: Int {
    if is_long_dead(vouched, excused, cadence, minute) {
      is_server_silent(vouched, excused, cadence, minute)
    }
  }

  spans.gaps_are_listed(vouched, gaps)
  prove every wait: Span {
    every minute in wait.start..wait.end - cadence.interval - 1 {
      if avoids(vouched, wait)
          and count_minutes(wait.start, minute + 1, one => not covers(excused, one))
            >= (cadence.misses + 2) * cadence.interval {
        is_server_silent(vouched, excused, cadence, minute)
      }
    }
  } by {
    if gaps.first_where(gap => gap.start <= wait.start and wait.end <= gap.end) is some(gap) {
      // The whole gap has at least as many overdue minutes as this part of it.
      spans.count_splits(wait.start, minute + 1, gap.end, one => not covers(excused, one))
      prove count_overdue(excused, gap) >= (cadence.misses + 2) * cadence.interval
    }
  }
}
