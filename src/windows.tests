import ./servers { Server }
import ./silences
import ./sketches { marked, sketch_of, span }

// Returns the planned minutes of a store whose servers send every four minutes.
fn planned(listed: [Span], a: Str, b: Str, monitor_silent: Str = "", misses: Positive = 1) -> Text {
  servers = Servers {
    a: Server { name: "a", vouched: marked(a, 4) },
    b: Server { name: "b", vouched: marked(b, 4) },
  }

  found = silences.of_store(servers, marked(monitor_silent), Cadence { interval: 4, misses })
  sketch_of(planned_time(listed, servers, found, 4), a.size)
}

const working = "x...x...x...x...x..."

test "a window lasts until a heartbeat that comes less than an interval after it" {
  expect planned([span(2, 10)], working, "x.........x...x...x.") == "..xxxxxxxx.........."
  expect planned([span(2, 10)], working, "x............x...x..") == "..xxxxxxxxxxx......."
  expect planned([span(2, 10)], working, "x.............x...x.") == "..xxxxxxxx.........."
  expect planned([span(2, 10)], working, "x...................") == "..xxxxxxxx.........."
}

test "a server that isn't silent in the window's last minute doesn't extend it" {
  expect planned([span(2, 10)], working, "x.x...x.....x...x...") == "..xxxxxxxx.........."
}

test "the latest of several heartbeats ends the window" {
  (early, late) = ("x..........x...x...x", "x...x........x...x..")
  expect planned([span(2, 10)], early, late, misses: 2) == "..xxxxxxxxxxx......."
  expect planned([span(2, 10)], late, early, misses: 2) == "..xxxxxxxxxxx......."
}

test "a store that was cut off ends its window with its first heartbeat" {
  expect planned([span(2, 10)], "x..........x...x...x", "x............x...x..")
    == "..xxxxxxxxx........."
}

test "the added minutes earn no more, but a window that they reach does" {
  (a, b) = ("x............x...x..", "x.x...x........x...x")
  expect planned([span(2, 10)], a, b, misses: 2) == "..xxxxxxxxxxx......."
  expect planned([span(2, 10), span(12, 13)], a, b, misses: 2) == "..xxxxxxxxxxxxx....."
}

test "it's the next heartbeat that counts, though the silence may end before it" {
  expect planned([span(2, 10)], working, "x..............x...x", "...........x")
    == "..xxxxxxxx.........."
}
