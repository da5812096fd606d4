import zone { Zone }
import ./sketches { span }

// `replaced` is Ayr's.
fn read_log(text: Str, replaced: Str = "") -> Heard {
  listed = "store,region,hours,replaced\nAyr,N,24/7,{replaced}\nRye,S,24/7,"
  stores = chain.read_stores(listed, Zone.new_utc())
  var reader = Reader.new(stores, Cadence { interval: 2, misses: 3 })
  for line in text.lines() { reader.add_line(line) }
  reader.finish()
}

fn problem(rows: Str, replaced: Str = "") -> Text {
  _ = read_log("time,store,server\n{rows}", replaced) catch e { return "{e.line}: {e.message}" }
  "none"
}

test "rows may be repeated, out of order and at any offset" {
  heard = read_log("""
    server,store,time,load
    till-1,Rye,1970-01-01T00:09:59Z,0.3
    till-2,Rye,1970-01-01T01:03:00+01:00,0.1
    till-1,Rye,1970-01-01T00:00:30Z,0.2
    till-1,Rye,1970-01-01T00:02:01.5Z,0.2
    till-1,Rye,1970-01-01T00:02:01.5Z,0.2
    ,monitor,1970-01-01T00:20:00Z,
    """)

  expect heard.any_heard.list == [span(0, 1), span(2, 4), span(9, 10), span(20, 21)]
  expect heard.stores.map(servers => (servers.a.vouched.list, servers.b.vouched.list))
    == [([], []), ([span(0, 4), span(9, 11)], [span(3, 5)])]
  expect heard.stores.map(servers => (servers.a.name, servers.b.name))
    == [(none, none), ("till-1", "till-2")]
}

test "the monitor's rows may be repeated and out of order, and count in whole seconds" {
  // Minutes 4 and 7 are skipped, by gaps of 89 and 90 seconds.
  times = "05:28.9 00:59 01:59 00:59.5 02:59 03:59 06:31 08:01 09:01 10:01 11:01"
  rows = times.words().map(at => "1970-01-01T00:{at}Z,monitor,\n").join("")
  heard = read_log("time,store,server\n{rows}{rows}")
  expect monitor.silent_time(heard.any_heard, heard.pulse, 2).within(span(0, 12)) == [span(7, 8)]
}

const advice = `If it replaced one, say so in the column "replaced" of the list of stores`

test "a line of names holds its place, even before any of them is heard" {
  at = "2027-01-04T06:30:12Z"
  expect problem("{at},Ayr,d\n{at},Ayr,c\n{at},Ayr,a\n{at},Ayr,b", "b > c > d") == "none"
  expect problem("{at},Ayr,a\n{at},Ayr,d", "b > c")
    == `3: "d" would be a third server in "Ayr". ` + advice
  expect problem("{at},Ayr,d", "b > c; a > e")
    == `2: "d" would be a third server in "Ayr". ` + advice
  expect problem("{at},Rye,a\n{at},Rye,b\n{at},Rye,c", "b > c")
    == `4: "c" would be a third server in "Rye". ` + advice
}

test "a mistake in the log is refused, with its line" {
  at = "2027-01-04T06:30:12Z"
  expect problem("") == "none"
  expect problem("{at},Hull,a") == `2: "Hull" isn't a listed store`
  expect problem("{at},Ayr,") == "2: the server has no name"
  expect problem("{at},Ayr,a\n{at},Ayr,b\n{at},Ayr,c")
    == `4: "c" would be a third server in "Ayr". ` + advice
  expect problem("2027-01-04 06:30,Ayr,a")
    == `2: "2027-01-04 06:30" isn't a time such as 2027-01-04T06:30:12Z`
  expect problem("{at},Ay").starts_with("2: ")
  expect problem("{at},Ayr,\"a").starts_with("2: ")
  expect read_log(each("", "{at},Ayr,a")) fails BadInput { line: 1, .. }
}
