part of monitor

// Each minute from one heartbeat to a later one has a heartbeat, or lies between two that follow.
proof fn lies_between_beats(own: Pulse, first: Int, last: Int, minute: Int) {
  require 0 <= first <= last < own.seconds.size
  require own.minute_at(first) < minute <= own.minute_at(last)
  claim any at in first + 1..=last { own.minute_at(at - 1) < minute <= own.minute_at(at) }
  decreases last - first

  if minute <= own.minute_at(last - 1) { lies_between_beats(own, first, last - 1, minute) }
}

proof fn never_silent(heard: [Span], pulse: Pulse?, interval: Int) {
  claim every minute: Int {
    if is_keeping_time(heard, pulse, interval, minute) {
      not is_monitor_silent(heard, pulse, interval, minute)
    }
  }

  own = pulse else return
  prove every first in 0..own.seconds.size {
    every last in first..own.seconds.size {
      if own.keeps_time(first, last, heard, interval) {
        every minute in own.minute_at(first)..=own.minute_at(last) {
          not is_monitor_silent(heard, pulse, interval, minute)
        }
      }
    }
  } by {
    never_quiet(own, first, last, heard, interval)
  }
}

proof fn never_quiet(own: Pulse, first: Int, last: Int, heard: [Span], interval: Int) {
  require own.keeps_time(first, last, heard, interval)
  claim every minute in own.minute_at(first)..=own.minute_at(last) {
    not is_quiet(heard, own, interval, minute)
  } by {
    if minute > own.minute_at(first) { lies_between_beats(own, first, last, minute) }
  }
}
