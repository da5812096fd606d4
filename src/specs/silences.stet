// The rules for a store's and a server's silences, as the claims state them. None of this calls the
// code that it judges.
part of silences

pub spec fn Silences.has_silent_server(self, minute: Int) -> Bool {
  covers(@a.list, minute) or covers(@b.list, minute)
}

// Whether a minute is neither excused nor next to one that is.
pub spec fn is_judged(excused: [Span], minute: Int) -> Bool {
  earliest < minute < latest - 1
    and not (covers(excused, minute - 1) or covers(excused, minute) or covers(excused, minute + 1))
}

// Returns where the run of judged minutes before `minute` begins, looking back as far as `start`.
spec fn judged_since(excused: [Span], start: Int, minute: Int) -> Int {
  claim if start <= minute { start <= result <= minute }
  claim result <= start or not is_judged(excused, result - 1)
  claim every one in result..minute { is_judged(excused, one) }
  decreases minute - start

  if minute > start and is_judged(excused, minute - 1) {
    judged_since(excused, start, minute - 1)
  } else {
    minute
  }
}

// Whether a heartbeat counts as missed in `minute`, if they've been overdue since `start`.
spec fn is_missed(excused: [Span], interval: Positive, start: Int, minute: Int) -> Bool {
  since = judged_since(excused, start, minute)
  waited = if since == start { minute - since } else { minute - since + 1 }
  is_judged(excused, minute) and waited % interval == 0
}

spec fn count_missed(excused: [Span], interval: Positive, gap: Span) -> Int {
  count_minutes(gap.start, gap.end, minute => is_missed(excused, interval, gap.start, minute))
}

spec fn count_overdue(excused: [Span], gap: Span) -> Int {
  count_minutes(gap.start, gap.end, minute => not covers(excused, minute))
}

// Whether `minute` is part of the silence that a long gap makes. Its first minute is let off if
// excused time begins in the next. So is all that follows excused time, if the gap ends within an
// interval of that.
spec fn is_blamed_in(gap: Span, excused: [Span], interval: Int, minute: Int) -> Bool {
  gap.start <= minute < gap.end
    and not (minute == gap.start and covers(excused, minute + 1) and not covers(excused, minute))
    and every earlier in gap.end - interval - 1..minute + 1 { not covers(excused, earlier) }
}

// README.md's rule for a store or a server that misses too many heartbeats. One that was never
// heard is silent throughout.
pub spec fn is_silent(vouched: [Span], excused: [Span], cadence: Cadence, minute: Int) -> Bool {
  vouched.size == 0 or any gap: Span {
    is_gap(vouched, gap)
      and count_missed(excused, cadence.interval, gap) >= cadence.misses
      and is_blamed_in(gap, excused, cadence.interval, minute)
  }
}

// A server is silent by that rule, and also when it's overdue for too long in all.
pub spec fn is_server_silent(
  vouched: [Span],
  excused: [Span],
  cadence: Cadence,
  minute: Int,
) -> Bool {
  is_silent(vouched, excused, cadence, minute) or any gap: Span {
    is_gap(vouched, gap)
      and count_overdue(excused, gap) >= (cadence.misses + 2) * cadence.interval
      and is_blamed_in(gap, excused, cadence.interval, minute)
  }
}

// Whether a sender is overdue all through `stretch`, which is long enough for every miss that's
// allowed, and has no excused time in it or next to it.
pub spec fn is_long_absence(
  stretch: Span,
  vouched: [Span],
  excused: [Span],
  cadence: Cadence,
) -> Bool {
  stretch.end - stretch.start >= cadence.misses * cadence.interval
    and avoids(vouched, stretch)
    and every minute in stretch.start..stretch.end { is_judged(excused, minute) }
}

// Whether `minute` is part of the wait that even a working sender causes after excused time: up to
// an interval for its next heartbeat, counted from the partial minute in which listening resumed.
pub spec fn is_ordinary_wait(vouched: [Span], excused: [Span], interval: Int, minute: Int) -> Bool {
  any resumed: Minute {
    any heard: Minute {
      resumed <= minute < heard <= resumed + interval
        and covers(excused, resumed - 1)
        and covers(vouched, heard)
    }
  }
}

// Whether a server has been overdue for the misses that are allowed and two intervals more, in all
// the minutes up to this one when its store was heard, and isn't about to come back.
pub spec fn is_long_dead(vouched: [Span], unheard: [Span], cadence: Cadence, minute: Int) -> Bool {
  any wait: Span {
    avoids(vouched, wait)
      and wait.start <= minute < wait.end - cadence.interval - 1
      and count_minutes(wait.start, minute + 1, one => not covers(unheard, one))
        >= (cadence.misses + 2) * cadence.interval
  }
}
