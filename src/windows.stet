// Works out a store's planned time. Work that ends inside its window can't be seen to have ended
// until the next heartbeat, so the window lasts through the wait for that.
import ./servers { Cadence, Positive, Servers }
import ./silences { Silences }
import ./spans { Minute, Span, Spans, covers, latest }

// Whether a sender was overdue as a window ended, and `minute` is part of the wait for a heartbeat
// that then came within an interval, as a working sender's does.
pub spec fn is_wait_after(window: Span, vouched: [Span], interval: Int, minute: Int) -> Bool {
  any heard: Minute {
    window.end <= minute < heard < window.end + interval
      and covers(vouched, heard)
      and every earlier in window.end - 1..heard { not covers(vouched, earlier) }
  }
}

spec fn is_added(window: Span, vouched: [Span], silent: Spans, interval: Int, minute: Int) -> Bool {
  covers(silent.list, window.end - 1) and is_wait_after(window, vouched, interval, minute)
}

// README.md's rule for how long a store's windows last.
pub spec fn is_planned(
  listed: [Span],
  servers: Servers,
  found: Silences,
  interval: Int,
  minute: Int,
) -> Bool {
  any window in listed {
    window.start <= minute < window.end
      or is_added(window, servers.all_vouched(), found.cut_off, interval, minute)
      or is_added(window, servers.a.vouched.list, found.a, interval, minute)
      or is_added(window, servers.b.vouched.list, found.b, interval, minute)
  }
}

pub fn planned_time(
  listed: [Span],
  servers: Servers,
  found: Silences,
  interval: Positive,
) -> Spans {
  claim every minute: Int {
    covers(result.list, minute) == is_planned(listed, servers, found, interval, minute)
  }

  reached = servers.reached()
  Spans.of(listed.map(window => {
    store = end_of_wait(window, reached, found.cut_off, interval)
    a = end_of_wait(window, servers.a.vouched, found.a, interval)
    b = end_of_wait(window, servers.b.vouched, found.b, interval)
    Span { start: window.start, end: max(store, max(a, b)) }
  }))
}

// Returns when the window would end if this were the store's only sender.
fn end_of_wait(window: Span, vouched: Spans, silent: Spans, interval: Positive) -> Minute {
  claim result >= window.end
  claim every minute: Int {
    (window.end <= minute < result) == is_added(window, vouched.list, silent, interval, minute)
  }

  run = vouched.run_at(window.end - 1)
  is_heard_soon = not run.is_inside and run.until < min(window.end + interval, latest)
  if is_heard_soon and silent.has(window.end - 1) { run.until } else { window.end }
}

// A server that's silent in the wait after a window was already silent as the window ended.
pub proof fn wait_is_added(vouched: [Span], excused: [Span], cadence: Cadence) {
  claim every window: Span {
    every minute: Int {
      if is_wait_after(window, vouched, cadence.interval, minute)
          and silences.is_server_silent(vouched, excused, cadence, minute) {
        silences.is_server_silent(vouched, excused, cadence, window.end - 1)
      }
    }
  }
}
