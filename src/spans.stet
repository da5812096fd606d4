// Stretches of time in whole minutes, and sets of them.
part proofs/spans

// Minutes since 1970 in UTC. The range reaches well past both ends of the calendar.
pub type Minute = Int where earliest <= it <= latest

pub const earliest = -10_000_000_000
pub const latest = 10_000_000_000

// The minutes from `start` up to, but not including, `end`.
pub data Span { start: Minute, end: Minute } where start < end

pub const all_time = Span { start: earliest, end: latest }

pub fn Span.length(self) -> Int { @end - @start }

// Returns the minutes that both spans have, or none if they don't meet.
pub fn Span.clip(self, other: Span) -> Span? {
  start = max(@start, other.start)
  end = min(@end, other.end)
  if start < end { Span { start, end } } else { none }
}

pub spec fn covers(spans: [Span], minute: Int) -> Bool {
  any span in spans { span.start <= minute < span.end }
}

pub spec fn includes(spans: [Span], stretch: Span) -> Bool {
  every minute in stretch.start..stretch.end { covers(spans, minute) }
}

pub spec fn avoids(spans: [Span], stretch: Span) -> Bool {
  every minute in stretch.start..stretch.end { not covers(spans, minute) }
}

// Whether `gap` runs from one minute that the spans have to the next.
pub spec fn is_gap(spans: [Span], gap: Span) -> Bool {
  avoids(spans, gap)
    and (gap.start == earliest or covers(spans, gap.start - 1))
    and (gap.end == latest or covers(spans, gap.end))
}

pub spec fn are_apart(spans: [Span]) -> Bool {
  every i in 0..spans.size {
    every j in i + 1..spans.size { spans[i].end < spans[j].start }
  }
}

pub spec fn count_minutes(start: Int, end: Int, is_counted: fn(Int) -> Bool) -> Int {
  range_list(start, end).count(is_counted)
}

// A set of minutes, kept as spans that are in order and don't touch.
pub type Spans { pub readonly list: List<Span> = [] }
  claim are_apart(@list)

// Returns the minutes in any of `spans`, which may overlap and be in any order.
pub fn Spans.of(spans: [Span]) -> Spans {
  claim every minute: Int { covers(result.list, minute) == covers(spans, minute) }

  sorted = spans.sorted_by(span => span.start)
  var list = List<Span>()
  for at, span in sorted {
    invariant every kept in list {
      every later in sorted[at..] { kept.start <= later.start }
    }

    invariant every minute: Int { covers(list, minute) == covers(sorted[..at], minute) }

    add_to(edit list, span)
  }

  Spans { list }
}

// Adds `span` to a list, by growing the last span if the new one starts in it or at its end.
pub fn add_to(edit list: List<Span>, span: Span) {
  claim every minute: Int {
    covers(list, minute) == (covers(old list, minute) or span.start <= minute < span.end)
  }

  if list.last() is some(last) and last.start <= span.start <= last.end {
    list[list.size - 1] = Span { start: last.start, end: max(last.end, span.end) }
  } else {
    list.push(span)
  }
}

pub fn Spans.union(self, other: Spans) -> Spans {
  claim every minute: Int {
    covers(result.list, minute) == (covers(@list, minute) or covers(other.list, minute))
  }

  Spans.of(@list + other.list)
}

// Whether a minute is in a set, and the minute at which that next changes.
pub data Run { is_inside: Bool, until: Minute }

pub fn Spans.run_at(self, minute: Minute) -> Run {
  claim if minute < latest { result.until > minute }
  claim result.is_inside == covers(@list, minute)
  claim every later in minute..result.until { covers(@list, later) == result.is_inside }
  claim if result.until < latest { covers(@list, result.until) != result.is_inside }

  next = @list.get(@count_ended_by(minute)) else return Run { is_inside: false, until: latest }
  if next.start <= minute {
    Run { is_inside: true, until: next.end }
  } else {
    Run { is_inside: false, until: next.start }
  }
}

pub fn Spans.has(self, minute: Minute) -> Bool { @run_at(minute).is_inside }

fn Spans.count_ended_by(self, minute: Minute) -> Size {
  claim result <= @list.size
  claim every i in 0..@list.size { (i < result) == (@list[i].end <= minute) }

  @list.partition_point(span => span.end <= minute)
}

// Returns the parts of the set that are inside `window`, in order.
pub fn Spans.within(self, window: Span) -> List<Span> {
  claim are_apart(result)
  claim every minute: Int {
    covers(result, minute) == (covers(@list, minute) and window.start <= minute < window.end)
  }

  var parts = List<Span>()
  rest = @list[@count_ended_by(window.start)..]
  for at, span in rest {
    // Each part so far is a span, cut down to the window.
    invariant every i in 0..at {
      parts[i].start == max(rest[i].start, window.start)
        and parts[i].end == min(rest[i].end, window.end)
    }

    part = span.clip(window) else break
    parts.push(part)
  }

  parts
}

// Returns the spans between those of the set, and before and after them, in order.
pub fn Spans.gaps(self) -> List<Span> {
  claim every minute in earliest..latest { covers(result, minute) != covers(@list, minute) }
  claim are_apart(result)

  var gaps = List<Span>(), start: Minute = earliest
  for at, span in @list {
    invariant start == if at == 0 { earliest } else { @list[at - 1].end }
    invariant every minute in earliest..start { covers(gaps, minute) != covers(@list, minute) }

    if start < span.start { gaps.push(Span { start, end: span.start }) }
    start = span.end
  }

  if start < latest { gaps.push(Span { start, end: latest }) }
  gaps
}
