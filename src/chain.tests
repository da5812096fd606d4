import ./sketches { span }

const three_stores = """
  store,region,hours,zone
  Ayr,North,24/7,
  North, South, 24/7, Asia/Tokyo
  "Rye, High St",South,Mon 08:00-20:00,
  """

fn windows(rows: Str) -> List<List<Span>> {
  var stores = read_stores(three_stores, Zone.new_utc())
  add_maintenance(edit stores, "stores,from,until\n{rows}", Zone.new_utc())
  stores.map(store => store.maintenance)
}

fn store_problem(rows: Str) -> Text {
  _ = read_stores("store,region,hours\n{rows}", Zone.new_utc()) catch e {
    return "{e.line}: {e.message}"
  }

  "none"
}

test "a store keeps the default clocks unless it has a zone" {
  stores = read_stores(three_stores, Zone.new_utc())
  expect stores.map(store => store.name) == ["Ayr", "North", "Rye, High St"]
  expect stores.map(store => store.clocks.offset_at(Moment.epoch()).seconds / 3600) == [0, 9, 0]
}

test "a mistake in the list of stores is refused, with its line" {
  expect store_problem("") == "1: there are no stores"
  expect store_problem("A,N,24/7\nA,S,24/7") == `3: "A" is listed twice`
  expect store_problem("A,,24/7") == "2: a store needs a name and a region"
  expect store_problem("A,N,Mon 9-5") == `2: "9-5" isn't a pair of times such as 07:00-22:00`
  expect store_problem("A,N").starts_with("2: ")
  expect store_problem("monitor,N,24/7").ends_with("so it can't name a store")
  expect read_stores("store,region,hours,zone\nA,N,24/7,Mars", Zone.new_utc()) fails BadInput {
    line: 2,
    message: `"Mars" isn't a time zone`,
  }
}

fn replaced(cell: Str) -> List<List<Text>> {
  read_stores("store,region,hours,replaced\nA,N,24/7,\nB,N,24/7,{cell}", Zone.new_utc())[1].replaced
}

test "the replaced column has a line of names for each server that was replaced" {
  expect replaced("b>c") == [["b", "c"]]
  expect replaced(" b > c >  till 3 ;a > e ") == [["b", "c", "till 3"], ["a", "e"]]
  expect replaced(each("", "  ", `" "`)) == []
  expect read_stores(three_stores, Zone.new_utc()).all(store => store.replaced == [])
}

test "a mistake in the replaced column is refused, with its line" {
  (cell, problem) = each(
    ("b >", "a name is empty"),
    ("> c", "a name is empty"),
    ("b > > c", "a name is empty"),
    ("b > c;", "a name is empty"),
    ("b", `"b" needs a replacement, as in b > c`),
    ("b > c; a", `"a" needs a replacement, as in b > c`),
    ("b > c > b", `"b" is given twice`),
    ("b > c; c > d", `"c" is given twice`),
    ("a > b; c > d; e > f", "there are more than two lines of names"),
  )
  _ = replaced(cell) catch e {
    expect e == BadInput { line: 3, message: "column \"replaced\": {problem}" }
    return
  }

  panic("it wasn't refused")
}

test "a window covers a store, a region or the chain" {
  times = "1970-01-01 00:10,1970-01-01 01:00"
  window = span(10, 60)
  expect windows("North,{times}") == [[], [window], []]
  expect windows("region:South,{times}") == [[], [window], [window]]
  expect windows("*,{times}") == [[window], [window], [window]]
}

expect windows("Hull,2027-01-01,2027-01-02") fails BadInput { line: 2, .. }
expect windows("Ayr,2027-01-02,2027-01-02") fails BadInput { line: 2, .. }
expect windows("Ayr,2027-01-01,soon") fails BadInput { line: 2, .. }

test "a window with no header above it isn't dropped" {
  var stores = read_stores(three_stores, Zone.new_utc())
  expect add_maintenance(
    edit stores,
    "Ayr,2027-01-04,2027-01-05\n",
    Zone.new_utc(),
  ) fails BadInput { line: 1, message: `the header has no column "stores"` }
}
