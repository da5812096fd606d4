// The rules for the monitor's silences, as the claims state them. None of this calls the code that
// it judges.
part of monitor

spec fn Pulse.minute_at(self, at: Int) -> Int { @seconds[at].floor_div(60) }

spec fn Pulse.is_on_time(self, at: Int) -> Bool {
  2 * (@seconds[at] - @seconds[at - 1]) < 3 * @usual_gap
}

// Whether a heartbeat came in the minute before `run`, and the next came on time in the one after.
spec fn is_bridged(run: Span, pulse: Pulse?) -> Bool {
  pulse is some(own) and any at in 1..own.seconds.size {
    own.minute_at(at - 1) == run.start - 1 and own.minute_at(at) == run.end and own.is_on_time(at)
  }
}

// Whether `minute` is in a run in which nobody was heard for a whole interval, and which the
// monitor's own heartbeats don't bridge. That's the servers' interval, or the monitor's own while
// it has a pulse.
pub spec fn is_quiet(heard: [Span], pulse: Pulse?, interval: Int, minute: Int) -> Bool {
  any quiet: Span {
    quiet.start <= minute < quiet.end
      and is_gap(heard, quiet)
      and (quiet.end - quiet.start >= interval or skips_a_beat(quiet, pulse))
      and not is_bridged(quiet, pulse)
  }
}

spec fn skips_a_beat(quiet: Span, pulse: Pulse?) -> Bool {
  pulse is some(own)
    and quiet.end - quiet.start >= own.interval
    and quiet.start < own.lasting.end
    and own.lasting.start < quiet.end
}

// Whether `minute` is quiet, or there are quiet minutes on both sides of it with fewer than the
// interval plus two minutes between them.
pub spec fn is_monitor_silent(heard: [Span], pulse: Pulse?, interval: Int, minute: Int) -> Bool {
  any before: Minute {
    any after: Minute {
      before <= minute <= after
        and after - before - 1 < interval + 2
        and is_quiet(heard, pulse, interval, before)
        and is_quiet(heard, pulse, interval, after)
    }
  }
}

// Whether the monitor's heartbeats from `first` to `last` were all logged, on time and at most two
// minutes apart, for longer than a brief return.
spec fn Pulse.keeps_time(self, first: Int, last: Int, heard: [Span], interval: Int) -> Bool {
  0 <= first <= last < @seconds.size
    and @minute_at(last) + 1 - @minute_at(first) >= interval + 2
    and every at in first..=last { covers(heard, @minute_at(at)) }
    and every at in first + 1..=last { @is_on_time(at) and @seconds[at] - @seconds[at - 1] <= 120 }
}

spec fn is_keeping_time(heard: [Span], pulse: Pulse?, interval: Int, minute: Int) -> Bool {
  pulse is some(own) and any first in 0..own.seconds.size {
    any last in first..own.seconds.size {
      own.keeps_time(first, last, heard, interval)
        and own.minute_at(first) <= minute <= own.minute_at(last)
    }
  }
}
