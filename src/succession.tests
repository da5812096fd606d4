import ./sketches { marked, sketch_of }

// Each name has a sketch of its heartbeats. They're called a, b, c and so on.
fn server(sketches: [Str], interval: Int = 1) -> Server {
  server_of(List.filled_by(sketches.size, at => {
    Name { text: "abcd"[at..at + 1], vouched: marked(sketches[at], interval).list }
  }))
}

// Returns the minutes that are vouched for in service, and in retirement.
fn heard(sketches: [Str], interval: Int = 1) -> (Text, Text) {
  found = server(sketches, interval)
  (sketch_of(found.vouched, 10), sketch_of(found.retired, 10))
}

test "a name is retired from the minute of a later one's first heartbeat" {
  expect heard(["xxx.......", "......xxxx"]) == ("xxx...xxxx", "..........")
  expect heard(["xxxxxxxxxx", "...xx....."]) == ("xxxxx.....", "...xxxxxxx")
  expect heard(["xx..xx....", ".........."]) == ("xx..xx....", "..........")
}

test "a name retires all of those before it, even if they're heard later or never" {
  expect heard(["xxxxxxxxxx", "..........", "..xx......"]) == ("xxxx......", "..xxxxxxxx")
  expect heard(["x.........", "......xxxx", "..xx......"]) == ("x.xx......", "......xxxx")
}

test "a retired name's heartbeat doesn't put off its replacement's next one" {
  expect heard(["x..x..x...", "..x......."], interval: 3) == ("xxxxx.....", "..xxxxxxx.")
}

// Returns the name that's in service in each minute.
fn names(sketches: [Str]) -> Text {
  found = server(sketches)
  List.filled_by(10, minute => found.name_at(minute) else panic("it has a name")).join("")
}

test "the first name is in service until a later one is heard, and never again" {
  expect names(["..........", ".........."]) == "aaaaaaaaaa"
  expect names(["xxxxxxxxxx", "...x......", ".......x.."]) == "aaabbbbccc"
  expect names(["..........", "......xxxx", "..x......."]) == "aacccccccc"
  expect names(["....x.....", "....x.....", "....x....."]) == "aaaacccccc"
}
