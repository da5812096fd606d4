import ./sketches { marked, sketch_of }

// An x is a store's heartbeat, and an o is the monitor's own.
fn silent(heard: Str, interval: Positive = 1) -> Text {
  var own = Set<Int>()
  for minute, mark in heard.bytes {
    if mark == 'o' { _ = own.add(60 * minute) }
  }

  sketch_of(silent_time(marked(heard.replace("o", "x")), Pulse.of(own), interval), heard.size)
}

test "the monitor is silent when nobody is heard for a whole interval" {
  expect silent("..xxx.xxx...") == "xx...x...xxx"
  expect silent("x..x..x...x..x..x", interval: 3) == ".......xxx......."
  expect silent("....") == "xxxx"
}

test "the monitor's own interval is enough for a silence, from its first heartbeat to its last" {
  expect silent("x..x..ooooo.ooooo..x..x", interval: 3) == "...........x..........."
  expect silent("o.o.o.o.o..o.oo.o.o", interval: 3) == ".........xx........"
  expect silent("x..x..o..x..x", interval: 3) == "............."
}

test "the monitor's own heartbeats don't hide a silence, however seldom they come" {
  expect silent("oxxxoxxxo..xoxxxo") == ".........xx......"
}

test "the wait for an on-time heartbeat isn't a silence, unless it's part of a brief return" {
  expect silent("o.o.o.o...o.o.o.o") == ".......xxx......."
  expect silent("o.o.o.o...o.o...o.o.o.o", interval: 2) == ".......xxxxxxxxx......."
}

test "a monitor that only comes back for a moment is still silent" {
  expect silent("xxx..x..xx..xxx") == "...xxxxxxxxx..."
}
