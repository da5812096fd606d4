// Opening hours, written as in "Mon-Sat 07:00-22:00; Sun 10:00-16:00; 2027-01-01 closed".
import time
import zone { Zone }
import ./calendar { minute_of, minutes_per_day, moment_of }
import ./spans { Span, Spans }

// Days are numbered from 1 January 1970, as the local calendar shows them. A day's times are in
// minutes from its midnight, and end after the next midnight if the store is open overnight.
pub type Hours { weekdays: Map<Int, List<Span>> = Map(), dates: Map<Int, List<Span>> = Map() }

pub data BadHours { message: Text }

const weekday_names = ["mon", "tue", "wed", "thu", "fri", "sat", "sun"]

pub fn Hours.parse(text: Str) -> Hours {
  if text == "24/7" { return Hours.parse("Mon-Sun 00:00-24:00") }

  var hours = Hours {}
  for rule in text.split(';') {
    words = rule.words().list()
    if words.size < 2 {
      fail BadHours { message: "\"{rule.trim()}\" should be days and then times" }
    }

    times = if words[1..] == ["closed"] { [] } else { words[1..].map(word => parse_times(word)) }
    hours.set(words[0], times)
  }

  hours
}

fn Hours.set(edit self, days: Str, times: [Span]) {
  repeated = BadHours { message: "\"{days}\" has a day whose hours were already given" }
  if time.Date.parse(days) is some(date) {
    if @dates.has(date.day_number()) { fail repeated }
    @dates[date.day_number()] = times
    return
  }

  (first_name, last_name) = days.cut('-')
  (some(first), some(last)) = (find_weekday(first_name), find_weekday(last_name else first_name))
    else fail BadHours { message: "\"{days}\" isn't a day such as Sun, Mon-Fri or 2027-01-01" }
  for ahead in 0..=(last - first).floor_mod(7) {
    weekday = (first + ahead) % 7
    if @weekdays.has(weekday) { fail repeated }
    @weekdays[weekday] = times
  }
}

fn find_weekday(name: Str) -> Int? { weekday_names.find(name.lower_ascii()) }

fn parse_times(word: Str) -> Span {
  (opens, closes) = word.cut('-')
  if parse_clock(opens) is some(start) and closes is some(text) and parse_clock(text) is some(end) {
    if start < end { return Span { start, end } }
    if end < start < minutes_per_day { return Span { start, end: end + minutes_per_day } }
  }

  fail BadHours { message: "\"{word}\" isn't a pair of times such as 07:00-22:00" }
}

fn parse_clock(text: Str) -> Int? {
  if text == "24:00" { return minutes_per_day }
  if text.size != "00:00".size { return none }
  clock = try time.TimeOfDay.parse(text)
  clock.hour * 60 + clock.minute
}

fn Hours.on(self, day: Int) -> [Span] {
  if @dates.get(day) is some(times) { return times }
  weekday = (day + 3).floor_mod(7)  // Day 0 was a Thursday.
  if @weekdays.get(weekday) is some(times) { times } else { [] }
}

// Returns the minutes of `period` in which the store's own clocks show a time when it's open.
pub fn Hours.during(self, period: Span, clocks: Zone) -> Spans {
  var open = List<Span>(), start = period.start
  while start < period.end {
    var end = period.end
    if clocks.next_change(moment_of(start)) is some(change) {
      end = min(end, change.ms().ceil_div(60_000))
    }

    offset = clocks.offset_at(moment_of(start)).seconds.floor_div(60)
    open.append(@at_offset(Span { start, end }, offset))
    start = end
  }

  Spans.of(open)
}

// Returns the open parts of a stretch in which the clocks stay `offset` minutes ahead of UTC.
fn Hours.at_offset(self, stretch: Span, offset: Int) -> List<Span> {
  var open = List<Span>()
  first_day = (stretch.start + offset).floor_div(minutes_per_day)
  last_day = (stretch.end + offset).floor_div(minutes_per_day)

  // The day before may have run past midnight.
  for day in first_day - 1..=last_day {
    midnight = day * minutes_per_day - offset
    for times in @on(day) {
      whole = Span { start: midnight + times.start, end: midnight + times.end }
      if whole.clip(stretch) is some(part) { open.push(part) }
    }
  }

  open
}
