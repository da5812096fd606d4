import tzdata

fn load(name: Str) -> Zone { tzdata.load(name) else panic("that's a zone") }

fn period(start: Str, end: Str) -> Span {
  Span { start: calendar.parse(start, load("UTC")), end: calendar.parse(end, load("UTC")) }
}

// Returns the open times in UTC, from Monday 4 January 2027 to the end of that week.
fn open_times(text: Str) -> List<Text> {
  Hours.parse(text).during(period("2027-01-04", "2027-01-11"), load("UTC")).list.map(span => {
    zone.format("%a %H:%M-", moment_of(span.start)) + zone.format("%a %H:%M", moment_of(span.end))
  })
}

expect open_times("24/7") == ["Mon 00:00-Mon 00:00"]
expect open_times("Mon-Sun closed").is_empty()
expect open_times("tue 08:00-12:00 13:00-18:00") == ["Tue 08:00-Tue 12:00", "Tue 13:00-Tue 18:00"]
expect open_times("Sun-Mon 09:00-24:00") == ["Mon 09:00-Tue 00:00", "Sun 09:00-Mon 00:00"]
expect open_times("Sun 22:00-02:00") == ["Mon 00:00-Mon 02:00", "Sun 22:00-Mon 00:00"]

expect open_times("2027-01-05 closed; Tue-Thu 08:00-20:00; 2027-01-06 10:00-11:00")
  == ["Wed 10:00-Wed 11:00", "Thu 08:00-Thu 20:00"]

test "hours that are unclear are refused" {
  text = each(
    "",
    "Mon",
    "Monday 08:00-09:00",
    "Mon 8-9",
    "Mon 08:00",
    "Mon 08:00-08:00",
    "Mon 08:00-25:00",
    "Mon 24:00-02:00",
    "Mon 08:00:30-09:00",
    "Mon closed 08:00-09:00",
    "Mon-Fri 08:00-12:00; Wed 13:00-18:00",
    "2027-01-01 closed; 2027-01-01 08:00-09:00",
  )
  expect Hours.parse(text) fails BadHours { .. }
}

test "a store is open whenever its own clocks say so, even as they change" {
  clocks = load(each("Europe/Berlin", "Australia/Lord_Howe", "America/Santiago", "Asia/Kathmandu"))
  days = each(period("2027-03-26", "2027-04-06"), period("2027-10-01", "2027-11-02"))
  open = Hours.parse("Sat 20:00-02:30; Sun 10:00-16:00").during(days, clocks)
  for minute in days.start..days.end {
    local = clocks.to_local(moment_of(minute))
    clock = local.time.hour * 100 + local.time.minute
    expect open.has(minute) == match local.date.weekday() {
      6 => clock >= 2000
      7 => clock < 230 or 1000 <= clock < 1600
      else => false
    }
  }
}
