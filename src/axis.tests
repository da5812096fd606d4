import tzdata

fn berlin() -> Zone { tzdata.load("Europe/Berlin") else panic("that's a zone") }

fn labels(start: Str, end: Str) -> Text {
  period = Span { start: calendar.parse(start, berlin()), end: calendar.parse(end, berlin()) }
  ticks(period, berlin()).map(tick => tick.label).join(", ")
}

expect labels("2027-01-04 23:58", "2027-01-05 00:01") == "23:58, 23:59, Tue 5 Jan"
expect labels("2027-03-28", "2027-03-28 09:00").starts_with("Sun 28 Mar, 01:00, 03:00, 04:00")
expect labels("2027-01-04", "2027-01-12").starts_with("Mon 4 Jan, Tue 5 Jan")
expect labels("2027-01-01", "2027-04-01").starts_with("Mon 4 Jan, Mon 11 Jan")
expect labels("2027-01-01", "2028-01-01").starts_with("Jan 2027, Feb 2027")

test "a period of any length has a readable number of ticks" (start: u16, scale: u8) {
  period = Span { start: start, end: start + (Int(scale) + 1).pow(3) }
  expect 1 <= ticks(period, berlin()).size <= max_ticks + 1
}
