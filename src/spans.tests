import ./sketches { span }

type Small = Int where 0 <= it <= 20

expect Spans.of([span(8, 9), span(1, 3), span(3, 5), span(2, 4)]).list == [span(1, 5), span(8, 9)]
expect Spans {}.gaps() == [all_time]
expect Spans.of([all_time]).gaps().is_empty()
expect span(1, 3).clip(span(3, 5)) is none

test "a set agrees with the spans that it was made from" (pairs: [(Small, Small)], start: Small) {
  given = pairs.map(((first, extra)) => span(first * 3, first * 3 + extra / 3 + 1))
  set = Spans.of(given)
  window = span(start, start + 25)
  for minute in -2..70 {
    is_inside = given.any(one => one.start <= minute < one.end)
    expect set.has(minute) == is_inside
    expect set.gaps().count(gap => gap.start <= minute < gap.end) == if is_inside { 0 } else { 1 }
    expect set.within(window).count(part => part.start <= minute < part.end)
      == if is_inside and start <= minute < start + 25 { 1 } else { 0 }
  }
}
