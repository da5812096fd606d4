// Converts between minutes and times as people write them.
import time
import zone { Zone }
import ./spans { Minute }

pub const minutes_per_day = 24 * 60

// Returns the minute in which a moment falls.
pub fn minute_of(moment: Moment) -> Minute { moment.ms().floor_div(60_000) }

pub fn moment_of(minute: Minute) -> Moment { Moment.from_seconds(minute * 60) }

pub fn format(minute: Minute, clocks: Zone) -> Text {
  clocks.format("%Y-%m-%d %H:%M", moment_of(minute))
}

// Writes a length of time such as "2d 0h 5m".
pub fn format_length(minutes: Size) -> Text {
  if minutes < 60 { return "{minutes}m" }
  rest = "{minutes % minutes_per_day / 60}h {minutes % 60}m"
  if minutes < minutes_per_day { rest } else { "{minutes / minutes_per_day}d {rest}" }
}

pub table BadTime | message: Str {
  malformed       | "isn't a time such as 2027-01-04, 2027-01-04 06:30 or 2027-01-04T06:30Z"
  has_seconds     | "isn't a whole minute"
  repeated        | "happens twice as the clocks go back, so it needs an offset such as +01:00"
  skipped         | "is skipped as the clocks go forward"
}

// Reads a date or a time. Without an offset, it's what `clocks` show.
pub fn parse(text: Str, clocks: Zone) -> Minute {
  if time.Date.parse(text) is some(date) { return minute_of(clocks.start_of_day(date)) }

  parsed = zone.parse_iso8601(text) else fail BadTime.malformed
  written = parsed.local_time().time
  if written.second != 0 or written.ms != 0 { fail BadTime.has_seconds }
  match parsed.moment_in(clocks) {
    :unique(moment) => minute_of(moment)
    :ambiguous(_, _) => fail BadTime.repeated
    :skipped(_, _) => fail BadTime.skipped
  }
}
