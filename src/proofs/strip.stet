part of strip

// The minutes from `start` to `end` leave no column between them without a minute near it.
proof fn columns_are_near(start: Int, end: Int, period: Span) {
  require start < end
  claim every x in column_of(start, period) - 2..=column_of(end, period) + 2 {
    any minute in start..end { is_near(x, minute, period) }
  }

  decreases end - start

  if start < end - 1 { columns_are_near(start, end - 1, period) }
}
