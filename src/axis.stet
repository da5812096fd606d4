// Chooses the labeled times along the top of the picture.
import time
import zone { Zone }
import ./calendar { minute_of, minutes_per_day, moment_of }
import ./spans { Minute, Span }

pub data Tick { minute: Minute, label: Text }

const max_ticks = 14
const clock_steps = [1, 2, 5, 10, 15, 30, 60, 120, 180, 360, 720]

pub fn ticks(period: Span, clocks: Zone) -> List<Tick> {
  least = period.length().ceil_div(max_ticks)
  if clock_steps.first_where(step => step >= least) is some(step) {
    return on_the_clock(period, clocks, step)
  }

  days = least.ceil_div(minutes_per_day)
  if days <= 3 {
    return at_midnight(period, clocks, "%a %-d %b", date => date.day_number() % days == 0)
  }

  if days <= 7 {
    return at_midnight(period, clocks, "%a %-d %b", date => date.weekday() == 1)
  }

  months = days.ceil_div(28)
  at_midnight(period, clocks, "%b %Y", date => {
    date.day == 1 and (date.year * 12 + date.month - 1) % months == 0
  })
}

fn on_the_clock(period: Span, clocks: Zone, step: Int) -> List<Tick> {
  var found = List<Tick>()
  for minute in period.start..period.end {
    clock = clocks.to_local(moment_of(minute)).time
    since_midnight = clock.hour * 60 + clock.minute
    if since_midnight % step != 0 { continue }
    pattern = if since_midnight == 0 { "%a %-d %b" } else { "%H:%M" }
    found.push(Tick { minute, label: clocks.format(pattern, moment_of(minute)) })
  }

  found
}

fn at_midnight(
  period: Span,
  clocks: Zone,
  pattern: Str,
  is_wanted: fn(time.Date) -> Bool,
) -> List<Tick> {
  first = clocks.to_local(moment_of(period.start)).date
  last = clocks.to_local(moment_of(period.end)).date
  first.through(last).filter(is_wanted).filter_map(date => {
    midnight = clocks.start_of_day(date)
    minute = minute_of(midnight)
    if period.start <= minute < period.end {
      Tick { minute, label: clocks.format(pattern, midnight) }
    } else {
      none
    }
  })
}
