part of silences

proof fn between_quiet_minutes(heard: [Span], interval: Int, before: Minute, after: Minute) {
  require is_quiet(heard, interval, before), is_quiet(heard, interval, after)
  require after - before - 1 < interval + 2
  claim every minute in before..=after { is_monitor_silent(heard, interval, minute) }
}
